# Reviews

## 2027-01-09, at 58b3c4c

### Bugs, worst first

**1. "Update this round" can overwrite a round that was just sent, and leave the maker's own as it was.**

With nothing saved:

1. Open `?chart=p.c/.../..w&bridges=pc2,cw3&title=Home%20Run`.
2. Open `?chart=s....w./......./..g.p../......./......./.x...bm/t...l..&bridges=lp4,pg2,pb4,lt4,ts6,bm1,sw5&title=Gift`. Home Run is being played while its par is worked out. That took 8 seconds, and 32 with the processor slowed four times, as a phone's might be.
3. Within that time, choose Rounds, "Make a round" and "Copy this round", which copies Home Run. Make B 4 long.
4. Wait until the link must have been worked out. Nothing on the screen changes. Then choose "Update this round".

- **Right:** Home Run has Par 4, and Gift isn't overwritten. Home Run is the last round that she saw being played, and the one that "Copy this round" gave her. It would also do to tell her, before she updates, that the round has changed.
- **Seen:** the shelf has "Home Run, Par 4" and "Home Run, Par 2", the very twins that the ticket set out to end. Gift was put on the shelf and then replaced, without ever being shown. Nothing was asked or said, and the link has left the address, so only the message that it came in has it now.

**2. A round stays on the shelf after "Remove" is confirmed, if another tab has updated it meanwhile.**

Open Home Run's link, and then the page in a second tab. There, choose Rounds and Home Run's "Remove", and leave the question open. In the first tab, copy the round in the workshop, make B 4 long, and update. In the second, answer "Remove".

- **Right:** Home Run leaves the shelf, since an updated round is still the same round. Or else the page says that it has changed and wasn't removed.
- **Seen:** the question closes, and "Home Run, Par 4" is still on the shelf and being played, with no message. Only the earlier version's saved moves are deleted.

### For the owner to decide

README.md or the ticket allows each of these, but each could hurt a user.

- **One press loses a round, with no question and no Undo.** The workshop never names the round that it would update, and it keeps an old draft. Copy Home Run in the workshop and leave, open the ticket's link to Tea, open the workshop, and choose "Update this round", which is next to "Copy link". The shelf goes from Tea and Home Run to just Home Run. Removing Tea would have asked first.
- **A change that makes no difference to play hides a stamp.** Finish Home Run at par, choose "Swap ends" for its straight bridge A, and update. "Best 2, par 2" becomes "Par 2", with no warning.
- **"Its moves and its result will go too" isn't so for earlier versions.** Go on from there, remove the round, and open its first link. "Best 2, par 2" is back.
- **A slow link is easily lost.** Reload while Gift's par is worked out, or update a round, and Gift never opens or reaches the shelf. Nothing says so.
- **A badge's letter is only 9 pixels high at its best.** In the ticket's case 6 at 360x640, the capital is 9.0. It's 8.6 with the title "The Very Long Way Around", and 7.4 with "This link is damaged." showing as well. At 880x530 it's 8.0 with neither. Its box was never under 10. The workshop's badges didn't grow, and their type is 10 pixels at 360x640 and 6 at 568x320, against 13 in a round.
- **On a very short screen the verdict scrolls away.** At 320x454, reaching "Copy this round" puts the verdict and its buttons out of view. They stayed in view at 320x568 and 740x280.
- **A shelf that can't be read shows as empty, with no notice.** This was tried by cutting its saved text short. The text is kept under `winch-shelf.unread`, which a player can't get at.

### What else was tried, and was right

It was all on the built page in Chromium, by pointer, keys and touch. The gate wasn't run.

- The ticket's cases 1 and 6, at five sizes of window.
- A separate model of the rules. It agreed with the verdicts and pars of 275 random charts, and with 808 random winches, of which 399 were refused.
- The 221 of those charts that have a par, at 360x640 and 740x360. At the start of each, nothing covered a badge's letter.
- Hints, which finished 25 made rounds at their pars, from 7 to 33.
- Charts with seven bridges that are too hard to work out. The worst took 9 seconds and 164 MB, and the page kept drawing.
- Titles that are blank or too long, or have marks, HTML, Hebrew or emoji, through an update and a link.
- Pressing "Update this round" twice, keys while the album is open, shared moves in two tabs, Back and Forward between links, and copying today's round.

### What's called proved

These six slips were made together in a scratch copy, and all 144 claims were still proved. README.md now says where each proof stops.

- An update wipes every result and every saved move.
- Opening a made round removes the last one from the shelf, with no question.
- A link's round is given its par plus one.
- The search always gives up at once.
- The card at the finish swaps the winches and the par when it picks the stamp.
- A new round goes at the other end of the shelf.

## 2027-01-09, second review, at b34dd2e

This one looked at playing, small windows, dates, sound and tabs. It found no wrong par, move or result. The program hasn't changed since the first review, so that one's two bugs are still open.

### Bugs, worst first

**1. In a small window that's a little wider than it's high, there are no islands.**

Open round 1 at 360x330, which is about what a phone leaves when its screen is split with a chat. Then try 412x380.

- **Right:** the round is in view, or can be scrolled to. README.md says that the picture always frames the whole round, and there's empty sky for it between the cards. At 412x420 it's drawn there, 396 pixels wide.
- **Seen:** at 360x330 there are only the cards and clouds. A swipe scrolls nothing, so by touch there's no island to choose, and the round can't be finished. At 412x380 the whole round is 31 pixels wide, at the right edge. The workshop's grid gets 8 and 39 pixels. A window of 1280x720 that's zoomed to 300%, or 427x240, gives the round 46.

**2. With larger text on a phone, the last bridges' lengths are off the screen.**

At 360x640, raise the browser's default font size from 16 to 20, and open round 20.

- **Right:** all seven lengths can be read. README.md says that the rope bar gives each one at every size, and on a phone nothing else shows them.
- **Seen:** G's button and length are past the right edge, F's button is cut, and a swipe scrolls nothing. At a font size of 24, F has gone too, E is cut, and so is the end of the advice. With the usual font, F and G are lost in the same way at 240x427, which is that phone zoomed to 150%.

### For the owner to decide

README.md or a ticket allows each of these, but each could hurt a user.

- **A link that's opened in a background tab waits there, and is already out of the address.** Even Home Run's was still "Working out the par…" after 8 seconds, and wasn't on the shelf. Reload that tab before looking at it, as restoring a session would, and it has round 1 and no notice. So it isn't only a slow link that can be lost.
- **"Clear" asks nothing, and its Undo ends with a reload.** After "Clear" and a reload, the only draft was gone for good.
- **Forgetting to tie a house can give "It's too hard to work out."** Copy round 15, and put the Windmill at column 7, row 7. No bridge leads there, so it plainly can't be finished, but the verdict points the maker at the wrong trouble.
- **Opening a link in a new tab resets a finished round in the old one.** Finish round 1 in 3 winches, close the card to look it over, and open Home Run's link in another tab. The first is back at 0 winches. The stamp isn't touched.
- **The hint's pointer doesn't grow as the badges do.** In the ticket's case 6 at 360x640 it's 8 pixels high, and hard to find.
- **The letter keys do nothing on a Russian keyboard layout.** Caps Lock is fine.

### What else was tried, and was right

It was all on the built page in Chromium. The gate wasn't run.

- The twenty rounds and 40 random made ones were played to gold by tapping names and badges, at 360x640 and 740x360. After every winch, the middle of each island, name, letter and badge belonged to the right thing. One tap, which came 150 ms after another close by, was dropped by Stet's guard against double taps.
- 4,050 random keys in 27 games, with the animation on, were compared with a separate model of walking, winching, Undo, Redo and Start over. It also agreed with 133 readings of a hint's count and 12 of a dead end, and with each game after a reload.
- That model gives the same twenty pars, and finds just one way to do round 16 in seven, as its tip says. In the eight largest rounds no hint needs over 19,000 positions, so long as every open letter has been delivered.
- Each daily round of 2029 to 2031 opened in under half a second. The date was right on both sides of midnight at UTC+14 and UTC+5:45, and on a leap day.
- Storage that's blocked or full, which gets a notice and keeps the round in play. A saved round of 5,000 winches came back in under two seconds.
- The tones for a winch, a letter and a finish after a reload. Dark mode, and a slow network.
- Double clicks on buttons that change the screen, and quick presses of Undo, Redo, Longer and Shorter. The finish card over the album or Help, and removing a round from under its own card.
- Links with escaped slashes, a bare "%", bytes that aren't UTF-8, control characters or a title of 9,000 letters.
