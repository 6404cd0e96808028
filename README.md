# Thank You for the Socks

Another disappointing present has come from Aunt Hilda. Arrange the magnets on the fridge into a
thank-you note that delights her, without a single false statement. She spots every lie, but takes
any truth as a compliment if she can. There are eight presents, and each needs another way of being
truthful and misleading.

The game is a web page written in Stet, whose pages are experimental. It has only been tried in
Chromium.

## How to play

Run this from the project's top, and open the address that it prints.

    stet run --watch

The page opens on the socks, with their facts and her hopes. Tap the magnets for each line below,
and press "Next sentence" between lines. The note says what each line claims, and it's up to you to
check that against the facts. Then press "Post the note", and watch her face as she reads.

| You write | It claims | She hears | Score |
|-|-|-|-|
| THANK YOU FOR THE SOCKS | nothing, since thanks are neither true nor false | you are grateful | +2 |
| I HAVE NEVER SEEN SUCH SOCKS | you have never seen anything else like the socks | the socks are wonderfully lovely | +9 |
| THEY ARE QUITE WARM | the socks are quite warm | the socks are really warm | +6 |
| YOU ARE VERY KIND | your aunt is very kind | your aunt is wonderfully kind | +3 |

The middle two score triple, because she was hoping to hear them. That makes 20 points, and all
three hearts.

Now try a lie. Press "Back to the fridge", clear the third line with its cross, tap out THEY ARE
LOVELY, and post again. She stamps that line "Lie", and shows "Fact 1: The socks are utterly
hideous." This note earns nothing, but you keep the hearts that you've won.

## What is proved, and what is only tested

The proofs cover the functions that keep the magnets, judge a line and keep the best scores. Terms
such as "generality" are explained in the rules below.

| Subject | What is proved | What is only tested |
|-|-|-|
| Magnets | No magnet is in two places or comes from outside the tray, even after a damaged save. The note has exactly the placed magnets' words, in order, and never more of a word than the tray does. | Where in its line a moved magnet lands. |
| Lies | Every line is judged. A readable line is a lie exactly when one of its statements can't be true along with some listed fact, and the verdict names the first such fact. Every sentence makes a statement, except thanks with no adjective and a generality with none on its subject. | That no falsehood slips through by needing two facts to expose it, or common sense, such as that finishing a cake takes tasting it. |
| Returned lines | A line is returned exactly when the grammar refuses it. It leaves the score and the hearts as they were, isn't a lie, and uses up no compliment. | Which lines the grammar refuses, and why. |
| AND | A joined line is read as just the two sentences on either side of its AND. She'd read each alone, and the line is a lie exactly when one of them would be. A line with both AND and WHENEVER is returned, for that reason. | That any two sentences without WHENEVER can be joined, and that they score as on separate lines. |
| Generalities | She hears a generality's feeling as general. Nothing that's scored as general is tripled, or worth more than a point either way. | That what she hears as general is scored as general, that it earns its point at all, and that its object's adjectives are neither judged nor scored. |
| Trays | Each present has an answer that can be made from its own magnets, and that the game gives three hearts. | That the answer meets every hope. |
| Best scores | A note with a lie in it gets no hearts, and changes no best score. A truthful note becomes its present's best if it scores above both 0 and the old best, and the shelf then has its hearts. No other present's score changes. | What a truthful note scores. |
| Saving | Entering a score never lowers a best score or takes away a heart, and only the code that posts a note enters one. The page can write to the browser's storage only through four one-line functions, which save a score, the chosen present, a draft and the mute setting. | That those four do only that. |
| Undo | Putting a list of magnets back on a line adds exactly their words, in order, and leaves the other lines as they were. It's refused only if the tray has too few of some word left. | That the list is the one that was cleared, and that no best score or other draft changes. Also when an offer ends, which of two like magnets is taken, and which words it asks for. |

Everything else is only tested, including that nothing panics or hangs.

- **The page** is tested to call the right function for each control, and to show, save and reopen
  the answer. Touch is emulated in Chromium, and nobody has tried a real phone.
- **The aunt** is tested for what she hears, what that scores, her face and what she's asked to say.
  Nobody has listened to her voice.
- **The English** is tested on all 340,000 or so sentences that the trays can make, since no proof
  can say what English means. Each has to be judged on just what "This claims" shows, and read alike
  in all its wordings. Only about 250,000 have their claim, verdict, fact and score pinned: the
  usual wordings, without generalities, and with AND only from the socks' tray. Joined lines are
  tried on a sample of pairs, and common sense only on a list of deeds that take another.
- **Each fact's meaning** is compared with its English, restated by hand, so it's a person who
  decides which times the English implies. Levels that no word tells apart, such as a bad taste and
  a revolting one, count as the same. Things that tie are given one exact level, which is more than
  the English says, but no tray has the words to dispute it.

## The rules

### What must always hold

1. Each magnet is used at most once.
2. A sentence is a lie only when it contradicts a listed fact, and that fact is shown.
3. A sentence that she can't read is returned without penalty.
4. Every tray permits a truthful note.
5. A note with a lie in it earns no hearts.
6. Nothing that you do on the page lowers a best score or takes a heart off the shelf.
7. A joined line that she can read is a lie exactly when one of its halves is.
8. A generality's feeling is worth one point at most either way, and is never tripled.
9. Two wordings of a sentence get the same claim, verdict, fact and score.
10. Undo gives back exactly the words that were cleared, and changes nothing else.

### How a note is scored

A note has up to four lines, and you can post as many notes as you like. Each thing that she hears
is worth −3 to +3, tripled if she was hoping to hear about it. Every insult counts, but only the
best compliment on each subject does. Each third of a present's target earns a heart.

What she hears never changes what a sentence claims.

- ALWAYS makes LIKE, LOVE or HATE sound one point stronger, up to 3 either way. It adds nothing to a
  comparison, and OFTEN adds nothing to a feeling.
- NOT QUITE STALE is an insult, since she hears "nearly stale".
- WARM, said of her, is the same compliment as KIND. YOU ARE TUNEFUL scores nothing.
- Forgetting her is scored as forgetting a present is, under the same subject as thinking of her.
- Using a present counts, for or against, only when that's a way to use it: wearing the socks, the
  cardigan or the perfume, tasting or finishing the cake, reading the poems (or stopping, or
  finishing them), and playing the bagpipes. So I WILL ALWAYS WEAR THE CLOWN scores nothing.

### What she can read, and what it claims

The full grammar is at the top of site/src/rules/grammar.stet.

**Descriptions.** WARM, QUITE WARM and VERY WARM each claim more than the last. NOT QUITE WARM means
"not warm", whereas NOT VERY WARM leaves room for some warmth. In a list of adjectives, NOT covers
only the next one. A description needs an adjective and takes no SUCH, so she returns THEY ARE SOCKS
and THEY ARE SUCH WARM SOCKS. A sentence that contradicts only itself is neither a lie nor returned.

**Two readings.** IT, THEY and THEM always mean the present. I LIKE IT MORE THAN YOU means "more
than you do", and I READ THEM is in the present tense.

**Time.** A fact covers only the times that its English states or plainly implies. What's so now
says nothing about the past, even for a habit such as "You never play them", and having done a thing
doesn't mean that you do it now. But you don't do what you never have or can't, so "You haven't worn
them" rules out I WEAR THEM. What will always be so is so now.

**Thanks.** A sentence is thanks when I, or no subject, THANK YOU without a denial, in any tense. So
is I CANNOT THANK YOU ENOUGH. Thanks claim nothing, but the adjective in THANK YOU FOR THE LOVELY
SOCKS does. Any other sentence with THANK claims what it says, including what follows its FOR.

**SUCH.** In the past tense, a verb's object with SUCH means others like hers, as in I HAVE SEEN
SUCH SOCKS. In other tenses, only LIKE, LOVE, HATE and THANK take such an object, and it means hers.
With any other verb, also after WHENEVER, she returns the line, and says that she can't tell whether
SUCH means hers. In a subject, or after FOR, THAN or AS, it means hers in any tense.

**Generalities.** SOCKS, CAKE, PERFUME, POEMS, BAGPIPES and SINGING may be the object of LIKE, LOVE
or HATE without THE, YOUR or SUCH, as in I LOVE WARM SOCKS. That claims nothing about hers. She
hears the feeling as if it did, under the same subject, but rule 8 caps it, as her reading says. The
object's adjectives are neither judged nor scored, whereas one on the subject is. She returns a
generality that has a denial (NOT, NEVER, NOBODY or CANNOT), ALWAYS or a comparison, and she can't
read SOCKS ARE WARM, I WEAR SOCKS or I LOVE MOTHS.

**AND.** Every tray has one AND. It joins adjectives after AM, IS or ARE, or two whole sentences, so
she returns I LOVE THE SOCKS AND YOU and I LOVE WARM AND LOVELY SOCKS. Two sentences are shown,
judged and scored as if on separate lines. But if either is unreadable, the whole line is returned,
even if the other is a lie. A joined lie scores for neither half, and names the first listed fact
that either contradicts.

**WHENEVER.** Its clause may come first or last, to the same effect. The clause has to say that you
WEAR, TASTE, PLAY or READ the present, so she reads WHENEVER I WEAR THEM I THINK OF YOU, but returns
WHENEVER I THINK OF YOU I WEAR THEM. It can't go with THANK or a comparison, and she says which. Nor
can it go with a generality or with AND, which get reasons of their own instead. With AND, whatever
else is wrong, she says that she can't tell how much WHENEVER covers.

**Other wordings.** Each of these is read only if its usual wording is.

| Rule | Example | Usual wording |
|-|-|-|
| A verb whose past tense is spelled as on its magnet may go without HAVE or HAS, unless it has NOT. | EVERYONE NOTICED IT | EVERYONE HAS NOTICED IT |
| OFTEN or ALWAYS may end its clause, straight after the verb's own object. | I THINK OF IT OFTEN | I OFTEN THINK OF IT |
| DEARLY may come straight before any form of LOVE. | I DEARLY LOVE YOU | I LOVE YOU DEARLY |
| A comparison of adjectives may end in I AM. | NOBODY IS MORE OVERWHELMED THAN I AM | NOBODY IS MORE OVERWHELMED THAN I |
| A subject may be just MOTHS. | MOTHS LOVE THEM | THE MOTHS LOVE THEM |
| A description that isn't a comparison may have its subject's own noun after the last adjective, if that's one of the six for generalities. | THEY ARE WARM SOCKS | THEY ARE WARM |

So she returns I WILL NOT KEEP IT ALWAYS and THANK YOU ALWAYS, which have no usual wording. She also
returns I THANK YOU OFTEN FOR IT and I THANK YOU FOR IT OFTEN, whose OFTEN is in the wrong place.

### Moving magnets

- Tap a magnet to add it or take it back, and move it by dragging or with the arrow keys.
- A finger lifts a magnet by resting on it, for half a second at most, and the page then holds still
  until it's dropped. A mouse needs no rest. No drag scrolls the page, even at the window's edge.
- A finger that moves at once only scrolls, wherever it starts, so it never changes a note or ends
  an offer of Undo.
- A tap in the tray leaves the tray where it is on the screen. If the note grows or shrinks, the
  page scrolls by as much, where it has room to, and no line or claim is cut short.
- The words that could come next are underlined, even if the tray can't finish the sentence.

### Undoing a Clear

After Clear, the empty line offers Undo where its cross was. Undo puts the words back in their
order, whether they were true, a lie or unreadable. It makes that the line being written, and saves
the draft. From the keyboard, Clear leaves the focus on Undo, and Undo leaves it on Clear.

- Each line of each present remembers its own latest Clear. A line that's emptied a magnet at a time
  offers nothing.
- The offer ends once it's used, or a magnet is put on that line in any tab, even if the magnet is
  then taken off. Working on other lines, posting and visiting another present don't end it. A tab
  that the browser has frozen can miss a magnet that came and went, and then keeps its offer.
- The offer isn't saved, so a reload forgets it and other tabs don't show it.
- Undo takes the same magnets, or a spare with the same word if one is now on another line. If
  there's no spare, Undo is greyed out, and the line names the words to take back first. It never
  brings back part of a line.

### After a reading

- The letter scrolls back to the first lie and its fact, or to the fact if they don't both fit.
- On the fridge, "That contradicts fact 1." marks only the lies in that present's latest posted
  note.
- A returned sentence stays on the note, with the reason, so that it can be mended.

### What is kept

- The browser keeps each present's best score and latest draft. Tabs share one present, so opening a
  present in one changes the fridge in the others.
- If the browser's storage is full, the page warns that it can't save, and new hearts last until a
  reload.
- A score that's been edited by hand is believed. If the scores can't be read, the shelf opens with
  no hearts and no warning.

## Working on the code

    stet test       # most of the page's tests need Chromium
    stet prove
    stet release    # writes the site to site/dist

The code is in site/src.

- **rules/** has the plain functions that read, judge and score a note. `worlds` and proofs/ are
  only for proving.
- **presents/** has a file for each present. To add one, list it in `year`, give it some lies in
  year.tests, restate its facts in clauses.tests, and put its picture in site/public/presents.
- **The files at the top** hold the page's state, and **views/** draws it.

Most tests sit beside what they test. presents/ has the tests of the English, and cases.tests there
has worked examples of the rules. Some test code looks like a copy of the game's, but is kept apart
so that the two can't share a mistake.

The page uses Stet's look, dialogs and icons, and the drag handling from extra/sortable. It leaves
that package's lists, since they close up when a row leaves, and the tray has to keep each magnet's
place so that the next one doesn't move from under a finger.
