# Winch the Islands

This is a puzzle for the browser. A mail carrier lives among floating islands that are tied together by rope bridges. She has to take a letter to every house and come home to the Post Office, in as few winches as she can. There are twenty rounds, a new one each day, and any that you make or are sent.

It's written in Stet, whose pages are experimental, and has only been tried in Chromium. It needs Node 22.15 or later.

    stet run --watch    # serves it at http://127.0.0.1:8080
    stet test           # runs the tests, some of them in Chromium; --scripts adds larger fonts
    stet prove          # proves the claims
    stet release        # writes the site to site/dist

## How to play

To walk, choose an island. To winch, choose a bridge to shorten, and then another to take its rope. You can point at the second one first to see what would move. Help lists the keys.

A first visit opens round 1, "First Post". Bridge B leads to the Cottage, but it's slack, so she can't walk it.

1. Choose bridge B. The page says "Winching in B from the Post Office."
2. Choose bridge A. A goes from 2 long to 3, and B goes from 3 to 2, which makes it taut.
3. Choose the Cottage. She delivers its letter.
4. Choose the Post Office. She's home in 1 winch, and the page says "Gold stamp".

Now open this link. It starts "Home Run", a made round with a par of 2, and puts it in the album, which "Rounds" opens.

    http://127.0.0.1:8080/?chart=p.c/.../..w&bridges=pc2,cw3&title=Home%20Run

## The rules

### Walking and winching

- Islands sit on the squares of a grid. A bridge runs along a row and then along a column, and its span is counted in those steps. It's taut if its span equals its length, and straight if it doesn't turn a corner.
- She can only walk taut, straight bridges. Walking is free.
- A winch moves one length of rope to any other bridge. She works it from an end of the bridge that's shortened, so hers is the nearer island.
- If that bridge was taut, her island is hauled one square along it, and any towed islands take the same step. The rope that's paid out counts at once, so it can spare an island from being towed.
- A winch is refused if it would move an anchored island or cause a collision, which is any two islands, rocks or bridges on one square.
- Undo and Hint cost nothing. Redo lasts until you make a winch, deliver a letter or start over.
- A hint gives up after 30,000 positions, and says so without calling the round impossible.

### Stamps and saved rounds

- Par is the fewest winches that finish a round, and it earns a gold stamp.
- The browser keeps your stamps, and every round that's under way. A round that you left goes on from there, and one that you finished starts afresh. Tabs that are on the same round share its moves.
- Below today's round, the album lists every other day's that's under way, newest first. That's one that has a saved move, even just a walk, and isn't finished, whether or not it has been finished before. Its result goes under its own date.

### The workshop

The album's "Make a round" opens the workshop, which keeps one draft. Choose a square, and the card offers what can be done there. Choose a bridge by its letter on the card. The arrow keys go from square to square, Enter goes on to the card, and a place's initial puts it there.

- A draft has rocks and islands on a grid of 7 by 7, with each place once at most. It has up to seven bridges, of up to 9 lengths, and one at most between two islands.
- A bridge starts taut, keeps its slack when an island moves, and goes when either island does.
- An edit that would break a limit, overstretch a bridge or cause a collision is refused whole, with the reason.
- A title has up to 24 Unicode code points, and loses the spaces at its ends.
- "Clear" empties the title too, and "Copy this round" takes the round's. Both can be undone, and so can a spell of typing. Undo lasts until a reload, or until another tab edits the draft.
- The verdict is the first of these that applies: it needs a Post Office and a house, it needs no winch, it's too hard to work out (just where a hint would give up), it can't be finished, or its par. Only a draft with a par can be played or sent.

### Links

- In a link's `chart`, rows are split by "/", "." is sky, "x" is a rock, and an island is its place's initial, which is a capital if it's anchored. Each of its `bridges` is a first end, a last end and a length.
- An address with neither of those isn't a link. A link is damaged if it lacks one, or if its chart is over 7 by 7, even by empty squares.
- Opening a link works out the par, while the last round can still be played. Then its round goes on the shelf and starts. A link that's damaged or has no par says so in a notice, and changes nothing that's saved.
- If you choose a round or open the workshop while a link waits, its round is only shelved, and the address gains `&shelve=1`.
- A link stays in the address, even through a reload, until the browser has saved its round on the shelf or the notice has been in view. A notice isn't in view while its tab is hidden, or the workshop, the album or Help is open. After that, a reload doesn't open the link again.
- Only the notice's "Cancel", another link in that tab, or leaving the page gives a waiting link up. Going Back to one that was left waiting opens it again.

### The shelf

- Made rounds are on the album's shelf "Made by hand" until they're replaced or removed. Two are the same just when their copied links have the same chart and bridges. One that's opened again keeps its place.
- "Update this round" is offered when the draft has a par and the round being played is a made one. It gives that round the draft's chart, bridges, title and par, in the same place on the shelf. You go back to playing it, and every other tab that's playing it goes on to the new version. The draft stays in the workshop, and a link that was sent earlier still opens what it had in it.
- If an update makes a round the same as another on the shelf, the two become one, with the updated round's place and title.
- Moves and results stay with their chart and bridges, so an update never deletes any or passes them on. A new title keeps them. After any other change they're out of sight until that version comes back, by its link or by another update.
- "Remove" takes a round away, with just its present version's moves and result. Every tab that's playing it goes to round 1.
- An update and a removal both ask first, as in Replace “Tea”?, and Cancel or Escape changes nothing. A yes is about the round and the draft as they were when the question was put.
- If that round has changed since then, a yes changes nothing that's saved, and the page says "That round has changed, so nothing was done." It has changed after any update from it or to it, even one that's taken back, and also if it has been removed or a link has retitled it.

### The cards

- In any window of 240 by 240 or more, the picture and the workshop's grid each get at least 180 by 180 pixels. The cards only go beside the picture where that leaves it as much. If they don't fit, the page scrolls up and down.
- Nothing on the cards is cut off at the sides or covered by another card, from 240 pixels wide with the usual font, and from 360 with a font of up to 24. Where they're short of room, the title wraps or goes above the tally, and the rope bar and the tools take more rows.
- The rope bar gives each bridge's length as a number, and any slack below that, in type of at least 11 pixels.
- The workshop always shows its whole grid. On a phone it leaves out the islands' names, and the card names the chosen one.

### The picture

- A bridge's badge sits in the middle of the bridge. If it would run into a waiting letter, an island's name or another badge there, it slides along the bridge or to the edge of the deck. Where there's room, it also keeps off the buildings, and off any square where her next winch could put a red cross.
- Letters and names are drawn over the bridges and their badges, so a click on one always chooses its island. The red cross of a refused winch is drawn over everything.
- A badge's letter is at least 9 pixels high in every round, and on a phone it's all that the badge has. Where the picture is small, the letter grows to fill its circle, and then the whole badge grows. A large badge with no room on its deck sits just beside it.
- On a phone, each name grows until it would run into another name, a letter, a badge or the edge of the picture, and may move a little to one side. It stops at about 14 pixels, or sooner if it would cover the building.

The picture has these limits.

- A badge's type is about 13 pixels, and is sized from the window and the font. So a long title or a notice that squeezes the picture takes a little off the capital's 9 pixels, though its box stays well over 9.
- Names are sized from the window's shorter side, so they're smaller where the cards leave the picture less than that.
- A crowded made round may have no room for a badge, and a wide one is small on a phone. On a very small screen, such as 568 by 320, some of the twenty have no such room either.

## What's proved

These hold for every archipelago, after any number of moves. They say nothing about a call that panics, as one would with coordinates too large for an Int.

### Moves

These are proved up to `Journal.make`, which the page calls for each move. Turning a click or a key into that call is only tested.

- The bridges' lengths always add up to the same whole number. A winch takes one length from the chosen bridge, gives one to the other, and changes no other length.
- No bridge ever spans more than its length, no anchored island moves, and no two things share a square.
- Taking up slack moves nothing. Winching a taut bridge hauls her island onto that bridge's next square, and nothing ahead of her moves.
- An island is towed only when it has to be: any set of islands that could take that step with hers, and leave no bridge overstretched, includes it.
- Until the round is finished, a winch from her end of one bridge to another bridge is refused only if it would move an anchored island or cause a collision.
- Until then, she can cross a bridge just when she's at one end and it's taut and straight. That delivers the letter at the far end and no other.
- A refused move changes nothing, and one that's made changes only what's said here. A winch counts as one, and nothing else counts.
- A round starts at the Post Office, with a letter for every house. It's finished just when none is left and she's back there, and then no move can be made.
- A route to an island, or to an end of a bridge, is found just when she could walk there, and it does lead there.
- A preview has no refusal just when the winch is allowed, and has the islands where the winch would put them.

### The search behind pars and hints

It may give up, and the proofs only cover the answers that it does give, from any position.

- If it calls a round impossible or jammed, no lawful moves finish it.
- If it finds some number of winches, no lawful moves finish the round in fewer. That its winches do finish the round is only tested.
- So no date's round can be finished under its par, which is from 4 to 7. The twenty rounds' pars are written by hand, and a test compares each with this search.

### Drafts and their pars

Taking a verdict to the right place is only tested, whether that's beside its draft or onto the shelf, where a par is never worked out again.

- Every draft keeps the workshop's limits, with no collision and no overstretched bridge, whether it came from edits, a link or a copy. That an edit within those rules is accepted is only tested.
- A new bridge is taut. When an island moves, no other does, and every bridge keeps its slack. What the other edits do is only tested.
- If a chart is said to need no winch, walking finishes it. If it's said that it can't be finished, no lawful moves do.
- A chart's par can't be beaten. That it can be reached is checked on every call: the search's winches are played through the real rules, and no verdict is given if they fail. Nothing else here rests on a check at run time.

### The shelf, stamps and saved moves

These are proved of each change by itself. Which changes the page makes, to which round and with what, is only tested, and so is the browser's storage. So it isn't proved that a round, its moves or its result is never lost, or that a link reaches the shelf.

- A round on the shelf starts from the chart and bridges that are kept for it. Two made rounds count as the same just when those are the same, and none counts as a numbered or a daily round.
- Adding or removing a round changes no other on the shelf, and one that's added again isn't there twice. The order that this leaves them in is only tested.
- An update puts just the chart, bridges, title and par that it's given in the round's place, and the shelf gets no longer. If another round has that chart and those bridges, it leaves the shelf. The rest stay as they were, and in order.
- Only a round that's on the shelf can be updated, and no numbered or daily round ever is.
- A removal and an update only go ahead once the player has said yes to a question with that round's title in it.
- Each changes the shelf just when the round still matches the record that was made of it for the question. An update ends that for the version that it replaces and the one that it makes. That the record is made before the question is put, and that a refusal leaves the round's moves and result alone, are only tested.
- Saving one round's moves keeps just those moves for it. That changes no other round's, and nor does forgetting a round's moves or its result.
- A result is only recorded for a finished round, and is that round's own count of winches. It replaces a best score just when it's lower, and changes no other round's.
- A result is gold just when it's no more than par.
- A day counts as under way just when it has saved moves that are judged unfinished. That judgment is only tested, and so are the order of the album's list and leaving out today.

## What's only tested

Besides what's named above, these rest on tests alone.

- All that the page draws and says is only tested, including routes, previews, messages and which stamp it shows. So are Undo, saving, hints and the keys. Three `tested claim`s check, after each event of a page test, that the moves so far lead to the round that's shown, that a finished round has its result, and that a hint points at something worth choosing.
- The search's answers are played back through the real rules, for the twenty rounds, each day of 2027, and random positions and drafts. Following the hints finishes the twenty rounds and random made ones at par.
- Each date has to find a chart and keep it, since results and moves are saved by date. Every day of 2027 and 2028 is pinned, and so are the twenty rounds' ids.
- Charts and links are written and read back, and damaged ones are read or refused without a panic.
- Tests check that a route is the shortest, which end of a bridge is nearer, and the reason that's given for a refusal.
- Plain models are compared with random edits in the workshop, random interruptions of a waiting link, and random play across midnights and in two tabs, with updates and removals. Two slow models check the proved code as well. One tries every set of islands for a winch, and the other every sequence of winches that would beat a par of up to 5.
- Rounds are made and updated by pointer, by keys alone and by touch.
- Chromium measures the cards in many windows and fonts, and the picture on each way to par. The room for badges and names is also worked out in many other positions of the twenty rounds and a week of daily ones. Phones and zoom are only emulated.
- A hint is tested with a lower limit, and at the hardest known position, which needs about 29,100. No position in the twenty rounds or in those of 2027 needs more than the limit, by a count that was made once and isn't among the tests. A made round can.

No test listens to the sounds.

## The code

It's all in site/src, but for test/cards.mjs, since a page test can't set the browser's font size.

| Files | What they have |
|-|-|
| grid, rigging, sky, round, journal, scores, bookmark | The rules and their claims |
| places, chart, levels, daily, forecast | The rounds, and the preview of a winch |
| islands, standing, solver, proofs/ | The search, and the lemmas for it and for routes |
| draft, sketch, verdict, made | Drafts, links, a made round's par, and the shelf |
| play, hints, motion, saved, waking, sound, commands | The state, and what the player can do |
| drafting, handiwork, judging, shelving, invitation, sharing | The workshop's state, changing the shelf, and opening and copying links |
| layout, perspective, scene, ropework, signage, words | Where things are drawn, and what's said |
| app, stage, board, workshop and the rest | The views, most with a style sheet of the same name |

A module's tests have its name, but updates.tests has those of an update, and layout.tests those of what fits the window. The tests share helpers.tests, playback.tests, samples.tests and cousins.tests.

The page uses Stet's look, icons, dialogs, shortcuts, toasts and undo. It leaves out these parts:

- extra/zoomable, since the picture always frames the whole round or grid, and the arrow keys are for walking.
- widgets/toasts for anything but "Link copied." and "That round has changed", since a refused move or a link's verdict has to stay in view until the player does something else.
- widgets/list_keys, since it moves along a list, and the workshop's arrows move over a grid.
- widgets/tooltips, since every button shows its name, and pointing at a bridge already fills the status line.
