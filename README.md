# Winch the Islands

A puzzle for the browser. A mail carrier lives among floating islands that are tied together by rope bridges. Take a letter to every house and come home to the Post Office, in as few winches as you can. There are twenty rounds, one more that's made up afresh each day, and any that you make or are sent.

- **To walk,** choose an island. Walking is free, but only taut, straight bridges can be walked.
- **To winch,** choose a bridge to shorten, and then another to take its rope. Point at the second one first to see what would move.
- Finishing at par earns a gold stamp. Undo and Hint cost nothing, and Help lists the keys. Redo lasts until you make a winch, deliver a letter or start over.

Your stamps are kept in the browser, and so is every round that's under way. One that you left goes on from there when you open it, and one that you finished starts afresh. Tabs that are on the same round share its moves.

Below today's round, the album lists every other day's that's under way, newest first. That's one with a saved move, even just a walk, that isn't finished, whether or not it has been finished before. Its result goes under its own date.

It's written in Stet, whose pages are experimental, and has only been tried in Chromium. It needs Node 22.15 or later.

    stet run --watch    # serves it at http://127.0.0.1:8080
    stet test           # runs the tests, some of them in Chromium; --scripts adds larger fonts
    stet prove          # proves the claims
    stet release        # writes the site to site/dist

## The rules

SPEC.md leaves the geometry open, and these are the choices that were made.

- Islands sit on the squares of a grid. A bridge runs along a row and then along a column, and its span is counted in those steps. It's taut if its span equals its length, and straight if it doesn't turn a corner.
- A winch moves one length of rope. The carrier works it from an end of the bridge that's shortened, so hers is the nearer island. The rope may go to any other bridge.
- If the bridge was taut, her island is hauled one square along it, and any towed islands take the same step. The rope that's paid out counts at once, so it can spare an island from being towed.
- A collision is any two things on one square, whether they're islands, rocks or bridges.

## Made rounds

The album's "Make a round" opens the workshop, which keeps one draft. Choose a square, and the card offers what can be done there. Choose a bridge by its letter on the card. By keys, the arrows go from square to square, Enter goes on to the card, and a place's initial puts it there.

- A draft has rocks and islands on a grid of 7 by 7, with each place once at most. It has up to seven bridges, of up to 9 lengths, and one at most between two islands.
- A bridge starts taut, keeps its slack when an island moves, and goes when either island does. An edit that would break a limit, overstretch a bridge or cause a collision is refused whole, with the reason.
- The verdict is the first of these that applies: it needs a Post Office and a house, it needs no winch, it's too hard to work out (just where a hint would give up), it can't be finished, or its par. Only a draft with a par can be played or sent.
- A link adds `?chart=p.c/.../..w&bridges=pc2,cw3&title=Home%20Run` to the page's address. Rows are split by "/", "." is sky, "x" is a rock, and an island is its place's initial, which is a capital if it's anchored. A bridge is its first end, its last end and its length.
- Opening a link works out the par and starts the round. One that's damaged or has no par says so, and changes nothing that's saved.
- A tab keeps its link, even through a reload, until the round is on the shelf or the notice has said why it can't be played. After that a reload doesn't open it again. Only the notice's "Cancel", another link in that tab, or leaving the page gives it up.
- If a round is chosen or the workshop is opened while a link waits, the link's round still goes on the shelf, but the round that's being played doesn't change.
- Two made rounds are the same just when their copied links have the same chart and bridges. Each is on the album's shelf "Made by hand" until an update replaces it, or until it's removed with its moves and result.
- "Update this round" is offered when the draft has a par and the round being played is a made one. It asks first, as in Replace “Tea”?, and Cancel or Escape changes nothing. "Replace" gives the round that was named the draft's chart, bridges, title and par, in the same place on the shelf, and goes back to playing it. The draft stays in the workshop, and a link that was sent earlier still opens what it had in it.
- If another tab has updated a round since "Remove" or an update asked about it, a yes changes nothing that's saved, and the page says "That round has changed, so nothing was done."

The tickets left these open.

- A link is damaged if it lacks `chart` or `bridges`, or if its chart is over 7 by 7, even by empty squares. An address with neither isn't a link.
- A link is kept in the address, which gains `&shelve=1` if its round is only to be shelved. The last round can be played while the par is worked out. Going Back to a link that was left before it was settled opens it again.
- A notice hasn't said anything until it has been in view, so a link that can't be played is kept while its tab is hidden, or the workshop, the album or Help is open. One that has a par is kept for as long as the browser can't save the shelf.
- A title loses the spaces at its ends, and its 24 characters are Unicode code points.
- "Clear" empties the title too, and "Copy this round" takes the round's. Both can be undone, and so can a spell of typing. Undo lasts until a reload, or until another tab edits the draft.
- A round that's opened again keeps its place on the shelf. One that's removed gives way to round 1 in every tab that's playing it.
- Moves and results stay with their chart and bridges, so an update never deletes any or passes them on. A new title keeps them. After any other change the earlier version's are out of sight, and come back if its link is opened or the round is changed back. Removing a round takes only its present version's.
- If an update makes a round the same as another on the shelf, the two become one, and the shelf is one shorter. It has the updated round's place and title, and the other's moves and result.
- Every tab that's playing a round goes on to its new version.
- For an open question, a round has changed after any update from it or to it, even one that's taken back, and also if it has been removed or a link has retitled it. "Replace" uses the draft as it was when the question was put.

## The picture

- In any window of 240 by 240 or more, the picture and the workshop's grid each get at least 180 by 180 pixels. If the cards then don't fit, the page scrolls up and down. They only go beside the picture where that leaves it as much.
- Nothing on the cards is cut off at the sides or covered by another card, from 240 pixels wide with the usual font, and from 360 with a font of up to 24. Where they're short of room, the title wraps or goes above the tally, and the rope bar and the tools take more rows.
- A bridge's badge sits in the middle of the bridge. If it would run into a waiting letter, an island's name or another badge there, it slides along the bridge or to the edge of the deck.
- Letters and names are drawn over the bridges and their badges, so a click on one always chooses its island, even if a badge has found no room.
- The red cross of a refused winch is drawn over everything. Where there's room, a badge also keeps off the buildings, and off any square where her next winch could put a cross.
- The rope bar gives each bridge's length as a number, and any slack below that, in type of at least 11 pixels at every size. On a phone the badges have just their letters.
- The letter on a badge is at least 9 pixels high in every round. Where the picture is small, the letter grows to fill its circle, and then the whole badge grows. A large badge with no room on its deck sits just beside it.
- That letter's type is about 13 pixels, which makes the capital itself 9 high. Its size is worked out from the window's and the font's, so a long title or a notice that squeezes the picture takes a little off. Its box, by which it used to be 5 pixels high, stays well over 9.
- On a phone, each name grows until it would run into another name, a letter, a badge or the edge of the picture, and may move a little to one side. It stops at about 14 pixels, or sooner if it would cover the building.
- The workshop always shows its whole grid. On a phone it leaves out the islands' names, and the card names the chosen one.

## What's proved

These hold for every archipelago, after any number of moves. They say nothing about a call that panics, as one would with coordinates too large for an Int.

**Moves.** These are proved up to `Journal.make`, which the page calls for each move. Turning a click or a key into that call is only tested.

- The bridges' lengths always add up to the same whole number. A winch takes one length from the chosen bridge, gives one to the other, and changes no other length.
- No bridge ever spans more than its length.
- Taking up slack moves nothing. Winching a taut bridge hauls the carrier's island onto that bridge's next square, and nothing ahead of her moves.
- An island is towed only when it has to be: any set of islands that could take that step with hers, and leave no bridge overstretched, includes it.
- An anchored island never moves, and no two things ever share a square.
- Until the round is finished, a winch from her end of one bridge to another bridge is refused only if it would move an anchored island or cause a collision.
- Until then, she can cross a bridge just when she's at one end and it's taut and straight. That delivers the letter at the far end and no other.
- A refused move changes nothing, and one that's made changes only what's said here. A winch counts as one, and nothing else counts.
- A round starts at the Post Office, with a letter for every house. It's finished just when none is left and she's back there, and then no move can be made.

**Routes and previews.** What the page draws and says of them is only tested.

- A route to an island, or to an end of a bridge, is found just when she could walk there, and it does lead there.
- A preview has no refusal just when the winch is allowed, and has the islands where the winch would put them.

**The search** behind pars and hints, from any position. It may give up, and the proofs only cover the answers that it does give. That a hint's winches really do finish the round is only tested, and so is which message the page then shows.

- If it calls a round impossible or jammed, no lawful moves finish it.
- If it finds some number of winches, no lawful moves finish the round in fewer.
- So no date's round can be finished under its par, which is from 4 to 7. The twenty rounds' pars are written by hand, and a test compares each with this search.

**Drafts and their pars.** Writing and reading a link or a chart is only tested. So is taking a verdict to the right place: beside its draft, or onto the shelf as a round's par, which is never worked out again.

- Every draft keeps the workshop's limits, with no collision and no overstretched bridge, whether it came from edits, a link or a copy. That an edit within those rules is accepted is only tested.
- A new bridge is taut. When an island moves, no other does, and every bridge keeps its slack. What the other edits do is only tested.
- A par that's worked out for a chart can't be beaten.
- That par can be reached. This is checked on every call: the search's winches are played through the real rules, and no verdict is given if they fail. That they don't fail is only tested.
- If a chart is said to need no winch, walking finishes it. If it's said that it can't be finished, no lawful moves do.

**The shelf, stamps and saved moves.** These are proved of each change by itself. Which changes the page makes, to which round and with what, is only tested, and so is the browser's storage. So it isn't proved that a round, its moves or its result is never lost, or that a link reaches the shelf.

- A round on the shelf starts from the chart and bridges that are kept for it. Two made rounds count as the same just when those are the same, and none counts as a numbered or a daily round.
- Adding or removing a round changes no other on the shelf, and one that's added again isn't there twice. The order that this leaves them in is only tested.
- An update puts just the chart, bridges, title and par that it's given in the round's place, and the shelf gets no longer. If another round has that chart and those bridges, it leaves the shelf. The rest stay as they were, and in order.
- Only a round that's on the shelf can be updated, and no numbered or daily round ever is.
- "Remove" and an update only go ahead once the player has said yes to a question with that round's title in it.
- Each changes the shelf just when the round is still as it was named, and an update ends that for the version that it replaces and the one that it makes. That the round is named before the question is put, that a refusal leaves its moves and result alone, and the message, are only tested.
- Saving one round's moves keeps just those moves for it. That changes no other round's, and nor does forgetting a round's moves or its result.
- A result is only recorded for a finished round, and is that round's own count of winches. It replaces a best score just when it's lower, and changes no other round's.
- A result is gold just when it's no more than par. Which stamp the page shows is only tested.
- A day counts as under way just when it has saved moves that are judged unfinished. That judgment is only tested, and so are the order of the album's list and leaving out today.

## What's only tested

- That each par can be reached. The search's answer is played back through the real rules, for the twenty rounds, for each day of 2027, and from positions that random winches lead to.
- That each date keeps its chart, since scores and moves are saved by date. Every day of 2027 and 2028 is pinned, and so are the twenty rounds' ids. That a chart is found at all is only tested too.
- That a daily round's moves alone tell whether it's finished, which is what keeps a long list of days quick. It's compared with the real rules at each step of play on sixty days. Another test plays at random over many days in two tabs, and compares the album's list, and each round that it opens, with a model.
- That a result is saved under the round that was played. One test plays badly at random, in numbered and daily rounds and across midnights, and compares all that's saved with a model after each.
- That a copied link opens the very round that was made. Thousands of drafts made by random edits are written and read back, and so are the twenty rounds and a month of daily ones. Ten thousand links with a few characters changed, and random text, are each read or refused without a panic.
- The workshop's edits, which are compared with a plain model over 16,000 random ones. A round is made by pointer, by keys alone, and by touch on a phone either way up.
- That each made round keeps its own moves and result on the page. One test opens, plays and removes six nearly equal rounds at random in two tabs, and compares the shelf with a model. Another does the same with updates, and checks which round each tab is on. A third follows the hints to par in rounds that are made at random.
- That a link isn't lost. One test reloads, hides the tab, chooses rounds, opens the workshop and cancels at random while a link waits, and compares the shelf, the notice and the round being played with a model. Another answers both questions after each of eleven things that a second tab can do.
- That the page fits. Chromium measures the picture's room in a hundred windows on each of three screens, and a finger finishes round 1 at six small sizes. test/cards.mjs checks every word and control on eight screens, in 96 mixes of window and font size. Phones and zoom are only emulated.
- That a round can be updated by pointer, by keys alone and by touch, with the buttons in view and the grid still.
- Reading a chart, that a route is the shortest, which end of a bridge is nearer, and the reason that's given for a refusal.
- All that the page draws and says, with Undo, saving, hints and the keys. One test finishes every round at par just by doing what the hints say, and another plays 300 moves. Another plays at random in two tabs, and finds each round as it was left. After each event of a page test, three `tested claim`s check that the moves so far lead to the round that's being played, that a finished round has its result in the album, and that a hint only points at something worth choosing.
- Where things go in the picture. Chromium measures the badges, letters and names at each position on a way to par, in a large window and on a phone either way up, and the red crosses in one of those. The room that's allowed for each is checked in up to a thousand positions of each round, and of a week of daily rounds, and every badge finds some. A made round is laid out in the same way, but a crowded one may have no such room, and a wide one is small on a phone. On a very small screen, such as 568 by 320, some of the twenty have none either.
- The height of the badges' letters. Chromium measures it on each of those ways to par, and at seven sizes of window in a round that spans the whole grid. The room for badges as large as that round's is checked in a hundred positions of each round.
- That a hint gives up after 30,000 positions, and says so without calling the round impossible. No position in the twenty rounds or in those of 2027 needs that many, by a count that was made once and isn't among the tests. A made round can, and the search for its par stops at the same count. One test lowers the limit, and another asks at the hardest position, which needs about 29,100.

Two slow models check the proved code as well. One tries every set of islands for a winch, and the other every sequence of winches that would beat a par of up to 5. Only a made round's par rests on a check at run time. No test listens to the sounds.

## The code

It's all in site/src, but for one script in test/, since a page test can't set the browser's font size.

| Files | What they have |
|-|-|
| grid, rigging, sky, round, journal, scores, bookmark | The rules and their claims |
| places, chart, levels, daily, forecast | The rounds, and the preview of a winch |
| islands, standing, solver | The search behind pars and hints |
| draft, sketch, verdict, made | Drafts and their edits, links, a made round's par, and the shelf |
| proofs/ | The lemmas for routes and the search |
| play, hints, motion, saved, sound, commands | The state, and what the player can do |
| drafting, handiwork, judging, invitation, sharing | The workshop's state, and opening and copying links |
| perspective, scene, ropework, signage, words | Where things are drawn, and what's said |
| app, stage, board, workshop and the rest | The views, most with a style sheet of the same name |

The page uses Stet's look, icons, dialogs, shortcuts, toasts and undo. It leaves out these parts:

- extra/zoomable, since the picture always frames the whole round or grid, and the arrow keys are for walking.
- widgets/toasts for anything but "Link copied." and "That round has changed", since a refused move or a link's verdict has to stay in view until the player does something else.
- widgets/list_keys, since it moves along a list, and the workshop's arrows move over a grid.
- widgets/tooltips, since every button shows its name, and pointing at a bridge already fills the status line.
