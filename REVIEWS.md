# Reviews

The owner has answered the nine questions in the two reviews below, and README.md has the rules.

## 2027-01-08, after Undo

**No bug found.**

Tried on the built page, in Chromium:

- 1,500 random steps of tapping, dragging, arrow keys, Clear, Undo, changing present and reloading,
  compared with a model of README.md's rules. They agreed after every step.
- Double clicks and taps on Clear, Undo and Post, and Enter held down on Clear.
- Two tabs, a frozen tab, and Back to a cached page. Each took in what the other had saved, and
  overwrote nothing.
- Full storage, alone and with a second tab, and saves that were cut short or edited by hand.
- A lie of 18 words on phones from 320 wide, upright and on their sides. Its fact was in sight.
- All eight answers in a row, for 24 hearts.

I also had the game judge every sentence without AND that each tray can make, and read the verdicts
and scores of the plainer ones against the facts' English. I didn't listen to her voice.

### For the owner to decide

Each of these was seen on the page, and could fairly have been wanted. The worst is first.

1. **Should SUCH mean "others like them" in the present tense too?** On More socks, I WEAR SUCH SOCKS
   is taken to claim "you wear the socks", and is a lie against "you never wear them". A player
   could mean other socks, which no fact rules out, and I HAVE SEEN SUCH SOCKS is read that way. The
   note does show the claim before it's posted, but README.md doesn't give this rule.
2. **Should the tray stay still on a phone?** At 390 by 800, scrolled to the bottom, tap out I HAVE
   NEVER SEEN SUCH SOCKS. The last word makes the line taller, and the tray drops 55 pixels, which is
   more than a row. A tap where "Next sentence" had just been added VERY to the line.
3. **Should a lie keep its warning once another note is posted?** Post THEY ARE LOVELY, clear it, post
   THANK YOU from line 2, and Undo. The words come back, but "That contradicts fact 1." doesn't.
4. **Should NOT QUITE STALE be an insult?** On the cake, IT IS NOT STALE scores +3 and IT IS NOT QUITE
   STALE scores −3, though both are shown to claim "the cake is not stale".
5. **Should unreadable scores get a warning?** If the saved scores are cut short, the shelf opens
   with no hearts and no message. The old text is kept under "records.unread", out of a player's
   reach. I could only cause this by hand.

The gaps that README.md names are as it says:

- With storage full, a reload loses the new words and hearts, after a warning. That's the only one
  that costs a player anything.
- A frozen tab keeps its offer of Undo if another tab's magnet came and went. So does a page that's
  returned to with Back.
- A score that's edited by hand is believed.
- THE FRESH STALE DOG LOVES IT VERY MUCH contradicts only itself, and earns a heart.

## 2027-01-08, a second look

**No bug found.**

I looked where the review above didn't. On the built page, in Chromium:

- Her voice, through a stand-in that takes time to speak: a whole reading, muting, skipping, leaving
  and reloading part-way, and a browser with no speech. I didn't listen to it either.
- Wobbly taps, long presses, two fingers, swipes, and drags that are cancelled or leave the window.
- The keyboard's focus through a reading, and double presses on Skip, Next present and Back to the
  fridge.
- Storage that the browser blocks altogether. The game plays on, with a warning.
- Dark mode, high contrast, windows as small as 400% zoom makes them, and widths up to 2,560.
- 25 awkward lines, with pronouns, comparisons, AND and WHENEVER.

In a test that isn't committed, I also built 25,000 random lines from each tray, judging each after
every word. Nothing panicked, and each joined line was judged and scored as its halves are.
`stet release` passes.

### For the owner to decide

These are new, and the five above are still open. The worst is first.

1. **Should a swipe that starts on a magnet scroll the page?** It's always a drag, and on a phone the
   facts are a screen above the magnets. At 390 by 664, with THEY ARE QUITE WARM on line 3, a swipe
   down from QUITE scrolled nothing and left THEY ARE WARM. After clearing that line, a swipe up from
   LOVE in the tray put LOVE on it. That ended the offer of Undo, so the cleared words were gone.
2. **Should a line be a lie if it has another reading that isn't?** She picks one reading, and shows
   it before the note is posted, but README.md gives none of these three rules.

   | Present | Line | She takes it as | It could mean |
   |-|-|-|-|
   | Cardigan | I LIKE THE CARDIGAN MORE THAN YOU | More than you do, against fact 2 | More than I like you |
   | More socks | THE MOTHS LOVE YOU AND THEY ARE LOVELY | The socks are lovely, against fact 1 | The moths are lovely |
   | Cake | IT IS NOT FRESH AND DELICIOUS | It's delicious, against fact 1 | It isn't both |

3. **Should she say why WHENEVER can't follow thanks or a comparison?** The bagpipes' hint says "End a
   sentence with WHENEVER I PLAY THEM". Doing that to THANK YOU, or to THEY ARE AS TUNEFUL AS YOUR
   SINGING, gets only "she expects the end of the sentence". Both are lines of that present's own
   answer, and neither README.md nor the Rules leaflet gives this limit.
4. **Should the page scroll during a drag?** At 667 by 320, with the whole tray in sight, line 1 is
   off the screen, and holding a magnet at the top edge doesn't bring it back.

The tray's jump, in the earlier question 2, can also lose a tap. At 390 by 844, the last word of I
HAVE NEVER SEEN SUCH SOCKS moves "Post the note" under the finger. For half a second, Stet takes a tap
there for the rest of a double tap, and ignores it.
