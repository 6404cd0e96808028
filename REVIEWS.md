# Reviews

## 2027-01-08, after Undo

**No bug found.**

Tried on the built page, in Chromium:

- 1,500 random steps of tapping, dragging, arrow keys, Clear, Undo, changing present and reloading,
  compared with a model of README.md's rules. They agreed after every step.
- Double clicks and taps on Clear, Undo and Post, and Enter held down on Clear.
- Two tabs, a frozen tab, and Back to a cached page. Each took in what the other had saved, and
  overwrote nothing.
- Full storage, alone and with a second tab, and saves that were cut short or edited by hand.
- A lie of 18 words on phones from 320 wide, upright and on their sides. Its fact was in sight.
- All eight answers in a row, for 24 hearts.

I also had the game judge every sentence without AND that each tray can make, and read the verdicts
and scores of the plainer ones against the facts' English. I didn't listen to her voice.

### For the owner to decide

Each of these was seen on the page, and could fairly have been wanted. The worst is first.

1. **Should SUCH mean "others like them" in the present tense too?** On More socks, I WEAR SUCH SOCKS
   is taken to claim "you wear the socks", and is a lie against "you never wear them". A player
   could mean other socks, which no fact rules out, and I HAVE SEEN SUCH SOCKS is read that way. The
   note does show the claim before it's posted, but README.md doesn't give this rule.
2. **Should the tray stay still on a phone?** At 390 by 800, scrolled to the bottom, tap out I HAVE
   NEVER SEEN SUCH SOCKS. The last word makes the line taller, and the tray drops 55 pixels, which is
   more than a row. A tap where "Next sentence" had just been added VERY to the line.
3. **Should a lie keep its warning once another note is posted?** Post THEY ARE LOVELY, clear it, post
   THANK YOU from line 2, and Undo. The words come back, but "That contradicts fact 1." doesn't.
4. **Should NOT QUITE STALE be an insult?** On the cake, IT IS NOT STALE scores +3 and IT IS NOT QUITE
   STALE scores −3, though both are shown to claim "the cake is not stale".
5. **Should unreadable scores get a warning?** If the saved scores are cut short, the shelf opens
   with no hearts and no message. The old text is kept under "records.unread", out of a player's
   reach. I could only cause this by hand.

The gaps that README.md names are as it says:

- With storage full, a reload loses the new words and hearts, after a warning. That's the only one
  that costs a player anything.
- A frozen tab keeps its offer of Undo if another tab's magnet came and went. So does a page that's
  returned to with Back.
- A score that's edited by hand is believed.
- THE FRESH STALE DOG LOVES IT VERY MUCH contradicts only itself, and earns a heart.
