# Thank You for the Socks

Another disappointing present has come from Aunt Hilda. Arrange the magnets on the fridge into a
thank-you note that delights her, without a single false statement. She spots every lie, but takes
any truth as a compliment if she can, so I HAVE NEVER SEEN SUCH SOCKS goes down very well.

There are eight presents, and each needs another way of being truthful and misleading. Tap a magnet
to add it to a sentence or take it back, and move it by dragging or with the arrow keys. The note
says what each sentence claims, and it's up to you to check that against the facts. Then post it,
and watch her face as she reads. Your notes and best scores are kept in the browser.

    stet run --watch    # serves the page, and prints its address
    stet test           # most of the page tests need Chromium
    stet prove
    stet release        # writes the site to site/dist

It's written in Stet, whose pages are experimental. It has only been tried in Chromium.

## What she can read

The grammar is at the top of site/src/rules/grammar.stet.

**Other wordings.** Each of these is read only if its usual wording is, and gets the same claim,
verdict, fact and score.

| Rule | Example | Usual wording |
|-|-|-|
| A verb whose past tense is spelled as on its magnet may go without HAVE or HAS, unless it has NOT. | EVERYONE NOTICED IT | EVERYONE HAS NOTICED IT |
| The WHENEVER clause may come first. | WHENEVER I WEAR THEM I THINK OF YOU | I THINK OF YOU WHENEVER I WEAR THEM |
| OFTEN or ALWAYS may end its clause, straight after the object. | I THINK OF IT OFTEN | I OFTEN THINK OF IT |
| DEARLY may come straight before LOVE, in any of its forms. | I DEARLY LOVE YOU | I LOVE YOU DEARLY |
| A comparison of adjectives may end in I AM. | NOBODY IS MORE OVERWHELMED THAN I AM | NOBODY IS MORE OVERWHELMED THAN I |
| A subject may be just MOTHS. | MOTHS LOVE THEM | THE MOTHS LOVE THEM |
| A description that isn't a comparison may have its subject's own noun after the last adjective, if that's SOCKS, CAKE, PERFUME, POEMS, BAGPIPES or SINGING. | THEY ARE WARM SOCKS | THEY ARE WARM |

**Generalities.** Those six nouns may be the object of LIKE, LOVE or HATE without THE, YOUR or SUCH,
as in I LOVE WARM SOCKS.

- That speaks of such things in general. Neither the feeling nor those adjectives claim anything
  about hers, so they contradict no fact. An adjective on the subject is judged and scored as usual.
- With a denial (NOT, NEVER, NOBODY or CANNOT), ALWAYS, a comparison or WHENEVER, it's returned.
- She hears the feeling as if it were about hers, under the same subject. But it's worth one point
  at most either way and is never tripled, as her reading says. Those adjectives score nothing.

**SUCH.** In the past tense, a verb's object with SUCH means others like hers, as in I HAVE SEEN SUCH
SOCKS. Outside the past tense, only LIKE, LOVE, HATE and THANK (with its FOR) take an object with
SUCH, and then it means hers. With any other verb, also after WHENEVER, the line is returned, and she
says that she can't tell whether SUCH means hers. In a subject, after FOR, or after THAN or AS, it
means hers in any tense.

**Words with two readings.** She always takes these one way, and judges the line on that:

- IT, THEY and THEM always mean the present.
- I LIKE IT MORE THAN YOU means "more than you do".
- In a list of adjectives, NOT covers only the next one.

**Two sentences on a line.** Every tray has one AND, which may join two sentences that she can each
read. They're judged and scored as on separate lines, and the page shows both. But:

- If either is unreadable, the whole line is returned, even if the other is a lie.
- Otherwise, if either is a lie, so is the whole line, and neither scores. It names the first listed
  fact that either contradicts.
- A line with both AND and WHENEVER is returned. Whatever else is wrong with it, she says that she
  can't tell how much WHENEVER covers.

**English that she still can't read** includes:

| Line | Why |
|-|-|
| I LOVE THE SOCKS AND YOU; I LOVE WARM AND LOVELY SOCKS | AND joins only whole sentences, or adjectives after AM, IS or ARE. |
| SOCKS ARE WARM; I WEAR SOCKS; I LOVE MOTHS; I NEVER HATE SOCKS | A generality has to be as above. |
| THEY ARE SOCKS; THEY ARE SUCH WARM SOCKS | A description needs an adjective, and takes no SUCH. |
| I WILL NOT KEEP IT ALWAYS; THANK YOU ALWAYS | She can't read I WILL NOT ALWAYS KEEP IT or ALWAYS THANK YOU. |
| I THANK YOU OFTEN FOR IT; I THANK YOU FOR IT OFTEN | OFTEN has both to follow the verb's own object and to end the clause. |
| WHENEVER I THINK OF YOU I WEAR THEM | WHENEVER has to be followed by a way that you use the present. |
| THANK YOU WHENEVER I PLAY THEM; WHENEVER I PLAY THEM THEY ARE AS TUNEFUL AS YOUR SINGING | WHENEVER can't go with THANK, or with a comparison, whether its clause comes first or last. She says which it is, unless the line has AND or is a generality, which have reasons of their own. |

## Undoing a Clear

After Clear, the empty line offers Undo where its cross was. Undo gives back exactly the words that
were cleared, in their order, whether they were true, a lie or unreadable. It makes that the line
being written, and saves the draft. It changes no other line, no other present's draft and no best
score.

- Each line of each present remembers its own latest Clear. A line that's emptied a magnet at a time
  offers nothing.
- The offer ends once it's used, or a magnet is put on that line in any tab, even if the magnet is
  then taken off. Working on other lines, posting and visiting another present don't end it. A tab
  that the browser has frozen can miss a magnet that came and went, and then keeps its offer.
- The offer isn't saved, so a reload forgets it and other tabs don't show it.
- Undo takes the same magnets from the tray. If one is now on another line, it takes a spare with
  the same word. If there's no spare, Undo is greyed out, and the line names the words to take back
  first. It never brings back part of a line.
- From the keyboard, Clear leaves the focus on Undo, and Undo leaves it on Clear.

## The rules, and what holds them

The proofs cover the functions that keep the magnets, judge a line and keep the best scores. These
are only tested, for every rule below:

- **The page:** that each control calls the right function on the right note, and that the answer is
  shown, saved and reopened correctly.
- **Touch:** that a swipe only scrolls, and that the tray stays put. The tests use Chromium's
  emulated touch screen, and nobody has tried a real phone.
- **The English:** which lines the grammar reads, why it returns the others, which statements a
  sentence makes, and that those match "This claims". So is the match between each fact's English and
  its formal meaning.
- **The aunt:** what she hears, what a truthful note scores, and her face. The tests check what
  she's asked to say, in the browser's voice, but nobody has listened to it.
- **That nothing panics or hangs.**

| Rule | Proved | Also only tested |
|-|-|-|
| Each magnet is used at most once. | No magnet is in two places or comes from outside the tray, even after a damaged save. The note has exactly the placed magnets' words, in order, and never more of a word than the tray does. | Where in its line a moved magnet lands. |
| A sentence is a lie only when it contradicts a listed fact, and that fact is shown. | Every line is judged. A readable line is a lie exactly when one of its statements can't be true along with some listed fact, and the verdict names the first such fact. Every sentence makes a statement, except thanks with no adjective and a generality with none on its subject. | That no falsehood slips through by needing two facts to expose it, or common sense, such as that finishing a cake takes tasting it. |
| A sentence that the grammar can't read is returned without penalty. | A line is returned exactly when the grammar refuses it. It leaves the score and the hearts as they were, isn't a lie, and uses up no compliment. | |
| A joined line is a lie exactly when one of its halves is. | She reads a joined line as just the two sentences on either side of its AND. She'd read each alone, and the line is a lie exactly when one of them would be. A line with both AND and WHENEVER is returned, for that reason. | That any two sentences without WHENEVER can be joined, and that they score as on separate lines. |
| A generality earns little. | She hears a generality's feeling as general. Nothing that's scored as general is tripled, or worth more than a point either way. | That what she hears as general is scored as general, that it earns its point at all, and that its object's adjectives are neither judged nor scored. |
| Two wordings of a sentence are treated alike. | Nothing. | All of it, on every sentence that a tray can make. |
| Every tray permits a truthful note. | Each present has an answer that can be made from its own magnets, and that the game gives three hearts. | |
| A lie earns no hearts. | A note with a lie in it gets none, and changes no best score. A truthful note becomes its present's best if it scores above both 0 and the old best, and the shelf then has its hearts. No other present's score changes. | |
| Hearts once won are kept. | Entering a note's score never lowers a best score or takes away a heart, and only the code that posts a note enters one. The page can write to the browser's storage only through four one-line functions, which save a score, the chosen present, a draft and the mute setting. | That those four do only that. A score that's been edited by hand is believed. |
| Undo gives back exactly the words that were cleared, and changes nothing else. | Putting a list of magnets back on a line adds exactly their words, in order, and leaves the other lines as they were. It's refused only if the tray has too few of some word left. | That the list is the one that was cleared, and that Undo changes no best score and no other present's draft. Also when an offer ends, which of two like magnets is taken, and which words it asks for. |

No proof can say what English means, so the tests in site/src/presents do that job.

**clauses.tests** says each fact again, by hand, in words that the grammar reads. The fact's formal
meaning has to say all of that and no more, so editing either it or the English fails the test. Levels
that no word tells apart, such as a bad taste and a revolting one, count as the same. It also says
each of a fact's feelings and deeds at every time that the English leaves open, with words from
outside the tray, and checks that none is a lie. Deciding which times the English implies is done by
hand. A fact goes beyond its English in one way, which the test spells out: things that tie are
given one exact level, which no tray has the words to dispute.

**sentences.tests** goes through every sentence that each tray can make, about 340,000 in all. It
checks that:

- no falsehood hides between two facts, or between two parts of a sentence, though she compares one
  statement with one fact at a time;
- nor between a deed and another that it takes, as finishing a cake takes tasting it, for the pairs
  that the test lists;
- the part of a sentence that earns a tripled compliment follows from the facts;
- "This claims", read back by code of the test's own, gives just the statements that are judged;
- the grammar drops no adjective and no denial;
- only thanks are shown to claim nothing beyond their adjectives;
- nothing that's done with SUCH things is claimed of hers;
- each is read with a WHENEVER clause first or last, or else she names what that can't go with;
- just the generalities are shown as "in general", and each earns a point, or loses one, where the
  same feeling about hers would score.

**paraphrases.tests** rewords each of those sentences, by code of its own, and checks that every wording
is read as the same sentence. **verdicts.tests** pins the claim, verdict, fact and score of about
250,000 of them: the usual wordings, without generalities, and with AND only from the socks' tray.
**joined.tests** compares joined lines with their halves, for a sample of the pairs from each tray.

## Where the brief was silent

What a sentence claims:

- WARM, QUITE WARM and VERY WARM each claim more than the last. NOT QUITE WARM means "not warm",
  whereas NOT VERY WARM leaves room for some warmth.
- A sentence is thanks when I, or no subject, THANK YOU without a denial, in any tense. So is I
  CANNOT THANK YOU ENOUGH. Thanks claim nothing, but the adjective in THANK YOU FOR THE LOVELY SOCKS
  does.
- Any other sentence with THANK claims what it says, including what the thanks would be FOR.
- A fact covers only the times that its English states or plainly implies. The present says nothing
  about the past, even for a habit such as "You never play them", and having done a thing doesn't
  mean that you do it now. But you don't do what you never have or can't, so "You haven't worn them"
  rules out I WEAR THEM. And what will always be so is so now.
- I READ THEM could be present or past, and is taken as present.
- A sentence that contradicts only itself is neither a lie nor returned.

What she hears, which never changes what a sentence claims:

- Each thing that she hears is worth −3 to +3, tripled if she was hoping to hear about it. Every
  insult counts, but only the best compliment on each subject. Each third of a present's target
  earns a heart.
- NOT QUITE STALE is an insult, since she hears "nearly stale".
- Forgetting her is scored as forgetting a present is, under the same subject as thinking of her.
- Using a present counts, for or against, only when that's a way to use it: wearing the socks, the
  cardigan or the perfume, tasting or finishing the cake, reading the poems (or stopping, or
  finishing them), and playing the bagpipes. So I WILL ALWAYS WEAR THE CLOWN scores nothing.
- WARM, said of her, is heard as KIND, under the same subject. YOU ARE TUNEFUL scores nothing.
- ALWAYS makes LIKE, LOVE or HATE sound one point stronger, up to 3 either way. It adds nothing to a
  comparison, and OFTEN adds nothing to a feeling.

On the page:

- A note has up to four lines. One lie spoils it, but you can post as many notes as you like.
- A finger that moves at once only scrolls, wherever it starts, so scrolling never changes a note or
  ends an offer of Undo. A finger lifts a magnet by resting on it, for half a second at most, and
  the page then holds still until it's dropped. A mouse needs no rest.
- A drag doesn't scroll the page, even at the window's edge.
- A tap in the tray leaves the tray where it is on the screen. If the note grows or shrinks, the
  page scrolls by as much, where it has room to, and no line or claim is cut short.
- A returned sentence stays on the note, with the reason, so that it can be mended.
- "That contradicts fact 1." marks only lies in that present's latest posted note.
- Underlining follows the grammar alone, even if the tray can't finish the sentence.
- When a reading ends, the letter scrolls back to the first lie and its fact, or to the fact if
  they don't both fit.
- Tabs share one present, so opening a present in one changes the fridge in the others.
- Each present's best score and latest draft are what's kept.
- Nothing that a player does on the page lowers a best score or takes a heart off the shelf. If the
  browser's storage is full, the page warns that it can't save, and new hearts last until a reload.
- Saved scores that can't be read get no warning, and the shelf opens with no hearts.

## The code

| In site/src | What it has |
|-|-|
| rules/ | Plain functions, with no vars or views. `grammar` reads a line, `meaning` says what it claims, `impressions` says what she hears, `verdict` and `review` judge and score it, `board` keeps the magnets, and `records` keeps the best scores. `worlds` and proofs/ are only for proving. |
| presents/ | A file for each present, with its facts, hopes, tray and answer. To add one, list it in `year`, give it some lies in year.tests, restate its facts in clauses.tests, and put its picture in site/public/presents. |
| game, hand, recital, progress, voice | The page's state. |
| views/ | The fridge, the parlour and the aunt, each with its styles. |

The page uses Stet's look, dialogs and icons, and the drag handling from extra/sortable. It leaves
that package's lists, since they close up when a row leaves, and the tray has to keep each magnet's
place so that the next one doesn't move from under a finger.
