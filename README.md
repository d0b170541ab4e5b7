# Winch the Islands

A puzzle for the browser. A mail carrier lives among floating islands that are tied together by rope bridges. Take a letter to every house and come home to the Post Office, in as few winches as you can. There are twenty rounds, and one more that's made up afresh each day.

- **To walk,** choose an island. Walking is free, but only taut, straight bridges can be walked.
- **To winch,** choose a bridge to shorten, and then another to take its rope. Point at the second one first to see what would move.
- Finishing at par earns a gold stamp. Undo and Hint cost nothing, and Help lists the keys.

Your stamps and the round that's under way are kept in the browser.

It's written in Stet, whose pages are experimental, and has only been tried in Chromium. It needs Node 22.15 or later.

    stet run --watch    # serves it at http://127.0.0.1:8080
    stet test           # runs the tests, some of them in Chromium
    stet prove          # proves the claims
    stet release        # writes the site to site/dist

## The rules

SPEC.md leaves the geometry open, and these are the choices that were made.

- Islands sit on the squares of a grid. A bridge runs along a row and then along a column, and its span is counted in those steps. It's taut if its span equals its length, and straight if it doesn't turn a corner.
- A winch moves one length of rope. The carrier works it from an end of the bridge that's shortened, so hers is the nearer island. The rope may go to any other bridge.
- If the bridge was taut, her island is hauled one square along it, and any towed islands take the same step. The rope that's paid out counts at once, so it can spare an island from being towed.
- A collision is any two things on one square, whether they're islands, rocks or bridges.

## What's proved

These hold for every archipelago and every move. They say nothing about a call that panics, as one would with coordinates too large for an Int.

- The bridges' lengths always add up to the same whole number. A winch takes one length from the chosen bridge, gives one to the other, and changes no other length.
- No bridge ever spans more than its length.
- Taking up slack moves nothing. Winching a taut bridge brings the carrier's island one square nearer to the far end, and nothing ahead of her moves.
- An island is towed only when it has to be: any set of islands that could take that step with hers, and leave no bridge overstretched, includes it.
- An anchored island never moves, and no two things ever share a square.
- A refused winch changes nothing. A winch from an end of one bridge to another bridge is refused only if it would move an anchored island or cause a collision.
- The carrier can cross a bridge just when she's at one end and it's taut and straight. That delivers the letter at the far end and no other. A winch that's made counts as one, and nothing else counts.
- No move can be made once a round is finished, and recording a result never makes a best score worse.

## What's only tested

- Which leg of a bent bridge an island is hauled along. Whole winches are compared with a slow model that tries every set of islands.
- Finding a route, the nearer end of a bridge, and when a round is finished.
- That each par is the fewest winches. A breadth-first search finds it, and its answer is played back through the real rules. Pars of up to 5 in the twenty rounds are also checked by trying every shorter sequence. The daily rounds are tried for each day of 2027.
- All that the page draws and says, with Undo, saving, hints and the keys. One test finishes every round at par just by doing what the hints say.

No test listens to the sounds. A hint gives up after 30,000 positions and says so, and no test reaches that.

## The code

It's all in site/src.

| Files | What they have |
|-|-|
| grid, rigging, sky, round, journal, scores | The rules and their claims |
| places, chart, levels, daily, solver, forecast | The rounds, and the search behind pars and hints |
| play, hints, motion, saved, sound, commands | The state, and what the player can do |
| perspective, scene, ropework, words | Where things are drawn, and what's said |
| app, stage, board and the rest | The views, most with a style sheet of the same name |

The page uses Stet's look, icons, dialogs, shortcuts and undo. It leaves out these parts:

- extra/zoomable, since the picture always frames the whole round, and the arrow keys are for walking.
- widgets/toasts, since a refusal has to stay in view with its outline until the player does something else.
- widgets/tooltips, since every button shows its name, and pointing at a bridge already fills the status line.
