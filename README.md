# Thank You for the Socks

Another disappointing present has come from Aunt Hilda. Arrange the magnets on the fridge into a
thank-you note that delights her, without a single false statement. She spots every lie, but takes
any truth as a compliment if she can, so I HAVE NEVER SEEN SUCH SOCKS goes down very well.

There are eight presents, and each needs another way of being truthful and misleading. Tap a magnet
to add it to a sentence or take it back, and move it by dragging or with the arrow keys. The note
says what each sentence claims, and it's up to you to check that against the facts. Then post it,
and watch her face as she reads. Your notes and best scores are kept in the browser.

    stet run --watch    # serves the page, and prints its address
    stet test           # most of the page tests need Chromium
    stet prove
    stet release        # writes the site to site/dist

It's written in Stet, whose pages are experimental. It has only been tried in Chromium.

## The rules, and what holds them

| Rule | Proved | Only tested |
|-|-|-|
| Each magnet is used at most once. | No board has a magnet in two places, or one that isn't in its tray. | Reading the sentences off the board, and drawing it. |
| A sentence is a lie only when it contradicts a listed fact, and that fact is shown. | A readable sentence is called a lie exactly when one of its statements contradicts a listed fact, and the verdict names such a fact. A statement contradicts a fact exactly when there's no way for both to be true. A note with a lie in it earns no hearts. | Which statements a sentence makes, that each fact's English matches its formal meaning, showing the fact, and saving the best score. |
| A sentence that the grammar can't read is returned without penalty. | A line is returned exactly when the grammar refuses it. It leaves the score as it was, isn't a lie, and uses up no compliment. | The grammar itself. |
| Every tray permits a truthful note. | Each present has an answer that goes on a board of its own magnets, and that the game's own judging gives three hearts. | Playing those answers on the page. |

What the aunt hears, what that scores, her face and everything else on the page are only tested.
Her voice is the browser's. The tests check what she's asked to say, but nobody has listened to it.

She compares a sentence with one fact at a time. So a test also goes through every sentence that
each tray can make, apart from those with AND or with adjectives before a noun. It checks that no
falsehood hides between two facts, and that whatever meets one of her hopes follows from the facts.

## Where the brief was silent

- A note has up to four sentences. One lie spoils it, but you can post as many notes as you like.
- A returned sentence stays on the note, with the reason, so that it can be mended.
- WARM, QUITE WARM and VERY WARM each claim more than the last. Thanks claim nothing, but the
  adjective in THANK YOU FOR THE LOVELY SOCKS does.
- Each thing that she hears is worth −3 to +3, tripled if she was hoping to hear about it. Every
  insult counts, but only the best compliment on each subject. Each third of a present's target
  earns a heart.

## The code

| In site/src | What it has |
|-|-|
| rules/ | Plain functions, with no vars or views. `grammar` reads a line, `meaning` says what it claims, `impressions` says what she hears, `verdict` and `review` judge and score it, and `board` keeps the magnets. |
| presents/ | A file for each present, with its facts, hopes, tray and answer. To add one, list it in `year`, give it some lies in year.tests, and put its picture in site/public/presents. |
| game, hand, recital, progress, voice | The page's state. |
| views/ | The fridge, the parlour and the aunt, each with its styles. |

The page uses Stet's look, dialogs and icons, and the drag handling from extra/sortable. It leaves
that package's lists, since they close up when a row leaves, and the tray has to keep each magnet's
place so that the next one doesn't move from under a finger.
