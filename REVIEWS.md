# Reviews

## 2027-01-09, at 58b3c4c

### Bugs, worst first

**1. "Update this round" can overwrite a round that was just sent, and leave the maker's own as it was.**

With nothing saved:

1. Open `?chart=p.c/.../..w&bridges=pc2,cw3&title=Home%20Run`.
2. Open `?chart=s....w./......./..g.p../......./......./.x...bm/t...l..&bridges=lp4,pg2,pb4,lt4,ts6,bm1,sw5&title=Gift`. Home Run is being played while its par is worked out. That took 8 seconds, and 32 with the processor slowed four times, as a phone's might be.
3. Within that time, choose Rounds, "Make a round" and "Copy this round", which copies Home Run. Make B 4 long.
4. Wait until the link must have been worked out. Nothing on the screen changes. Then choose "Update this round".

- **Right:** Home Run has Par 4, and Gift isn't overwritten. Home Run is the last round that she saw being played, and the one that "Copy this round" gave her. It would also do to tell her, before she updates, that the round has changed.
- **Seen:** the shelf has "Home Run, Par 4" and "Home Run, Par 2", the very twins that the ticket set out to end. Gift was put on the shelf and then replaced, without ever being shown. Nothing was asked or said, and the link has left the address, so only the message that it came in has it now.

**2. A round stays on the shelf after "Remove" is confirmed, if another tab has updated it meanwhile.**

Open Home Run's link, and then the page in a second tab. There, choose Rounds and Home Run's "Remove", and leave the question open. In the first tab, copy the round in the workshop, make B 4 long, and update. In the second, answer "Remove".

- **Right:** Home Run leaves the shelf, since an updated round is still the same round. Or else the page says that it has changed and wasn't removed.
- **Seen:** the question closes, and "Home Run, Par 4" is still on the shelf and being played, with no message. Only the earlier version's saved moves are deleted.

### For the owner to decide

README.md or the ticket allows each of these, but each could hurt a user.

- **One press loses a round, with no question and no Undo.** The workshop never names the round that it would update, and it keeps an old draft. Copy Home Run in the workshop and leave, open the ticket's link to Tea, open the workshop, and choose "Update this round", which is next to "Copy link". The shelf goes from Tea and Home Run to just Home Run. Removing Tea would have asked first.
- **A change that makes no difference to play hides a stamp.** Finish Home Run at par, choose "Swap ends" for its straight bridge A, and update. "Best 2, par 2" becomes "Par 2", with no warning.
- **"Its moves and its result will go too" isn't so for earlier versions.** Go on from there, remove the round, and open its first link. "Best 2, par 2" is back.
- **A slow link is easily lost.** Reload while Gift's par is worked out, or update a round, and Gift never opens or reaches the shelf. Nothing says so.
- **A badge's letter is only 9 pixels high at its best.** In the ticket's case 6 at 360x640, the capital is 9.0. It's 8.6 with the title "The Very Long Way Around", and 7.4 with "This link is damaged." showing as well. At 880x530 it's 8.0 with neither. Its box was never under 10. The workshop's badges didn't grow, and their type is 10 pixels at 360x640 and 6 at 568x320, against 13 in a round.
- **On a very short screen the verdict scrolls away.** At 320x454, reaching "Copy this round" puts the verdict and its buttons out of view. They stayed in view at 320x568 and 740x280.
- **A shelf that can't be read shows as empty, with no notice.** This was tried by cutting its saved text short. The text is kept under `winch-shelf.unread`, which a player can't get at.

### What else was tried, and was right

It was all on the built page in Chromium, by pointer, keys and touch. The gate wasn't run.

- The ticket's cases 1 and 6, at five sizes of window.
- A separate model of the rules. It agreed with the verdicts and pars of 275 random charts, and with 808 random winches, of which 399 were refused.
- The 221 of those charts that have a par, at 360x640 and 740x360. At the start of each, nothing covered a badge's letter.
- Hints, which finished 25 made rounds at their pars, from 7 to 33.
- Charts with seven bridges that are too hard to work out. The worst took 9 seconds and 164 MB, and the page kept drawing.
- Titles that are blank or too long, or have marks, HTML, Hebrew or emoji, through an update and a link.
- Pressing "Update this round" twice, keys while the album is open, shared moves in two tabs, Back and Forward between links, and copying today's round.

### What's called proved

These six slips were made together in a scratch copy, and all 144 claims were still proved. README.md now says where each proof stops.

- An update wipes every result and every saved move.
- Opening a made round removes the last one from the shelf, with no question.
- A link's round is given its par plus one.
- The search always gives up at once.
- The card at the finish swaps the winches and the par when it picks the stamp.
- A new round goes at the other end of the shelf.
