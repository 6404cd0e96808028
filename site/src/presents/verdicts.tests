// Holds the verdicts steady while the grammar, the meanings and the facts are worked on.
import codec
import sha256
import ../rules/grammar { parse }
import ../rules/review { Review }
import ../rules/wording { fond_reading, strict_reading }
import ../rules/words { Word, spell, write_out }
import ./helpers { all_sentences, general_object }
import ./paraphrases { usual_wording }
import ./year { presents }

// What every sentence of a tray has been judged to be. `counts` has how many are accepted, and then
// how many are lies against each fact, and `digest` changes if any one verdict does.
// `reading_digest` does the same for what each claims, what she hears in it and what that scores.
// The trays are written out, so that a present can be given a new magnet without disturbing these.
data Settled { id: Text, tray: List<Word>, counts: List<Int>, digest: Text, reading_digest: Text }

const settled: List<Settled> = [
  Settled {
    id: "socks",
    tray: spell("I I YOU YOU THEY SOCKS SOCKS ARE ARE HAVE THANK LOVE HATE SEEN WORN")
      + spell("LOVELY WARM KIND NEVER QUITE VERY THE SUCH FOR AND"),
    counts: [3761, 30923, 1261, 96, 48, 3],
    digest: "51176434498cdb8e",
    reading_digest: "93c77cd172079cad",
  },
  Settled {
    id: "cake",
    tray: spell("I I YOU IT CAKE CAKE DOG IS HAVE THANK LOVE LOVES TASTED FINISHED")
      + spell("DELICIOUS FRESH STALE NOT NEVER QUITE VERY MUCH THE YOUR SUCH FOR"),
    counts: [12854, 50506, 12460, 19, 537],
    digest: "dc1a80e6fcbe6f9c",
    reading_digest: "0d159b3ebfac2ddc",
  },
  Settled {
    id: "clown",
    tray: spell("I I I YOU YOU IT IT CLOWN IS WILL THANK LOVE KEEP FORGET THINK_OF")
      + spell("LOVELY HIDEOUS STRIKING NEVER OFTEN ALWAYS QUITE VERY THE FOR"),
    counts: [4940, 26647, 156, 88, 132, 132],
    digest: "90f6e05cdda4a6be",
    reading_digest: "2c67e1f68b099309",
  },
  Settled {
    id: "cardigan",
    tray: spell("I I YOU IT IT CARDIGAN CLOWN HAT IS WILL THANK LIKE WEAR KEEP")
      + spell("ELEGANT NOT NEVER ALWAYS QUITE VERY THE THE YOUR AS AS MORE THAN"),
    counts: [2422, 10207, 168, 12, 9],
    digest: "49e361ab55d01c79",
    reading_digest: "7dc9b7644fe2b91e",
  },
  Settled {
    id: "perfume",
    tray: spell("I I YOU IT IT EVERYONE NOBODY PERFUME AM IS HAS THANK LIKE LIKES NOTICED")
      + spell("FRAGRANT POWERFUL DELIGHTED OVERWHELMED NEVER QUITE VERY THE FOR MORE THAN"),
    counts: [9399, 59269, 1267, 262, 4, 6],
    digest: "11cf3c0d29207708",
    reading_digest: "951b7d082285e3eb",
  },
  Settled {
    id: "poems",
    tray: spell("I I I YOU THEY THEM THEM POEMS ARE HAVE HAVE CANNOT THANK PRAISE LOVED")
      + spell("STOPPED_READING TIRED_OF BRILLIANT DULL KIND NOT NEVER QUITE VERY ENOUGH YOUR"),
    counts: [1950, 9755, 22, 56, 22, 6],
    digest: "aa0fdde09394a406",
    reading_digest: "ff49cae04a58a681",
  },
  Settled {
    id: "bagpipes",
    tray: spell("I I YOU THEY THEM THEM BAGPIPES SINGING VICAR ARE THANK LOVE PLAY TALKS_ABOUT")
      + spell("TUNEFUL NEVER OFTEN QUITE VERY MUCH THE THE YOUR AS AS WHENEVER"),
    counts: [2634, 4015, 55, 6, 12],
    digest: "d1cc0e3b3b0bb734",
    reading_digest: "a2d84f3a20668198",
  },
  Settled {
    id: "more-socks",
    tray: spell("I I I YOU YOU THEY THEM THEM SOCKS HAT MOTHS ARE HAVE LOVE LOVE SEEN WEAR")
      + spell("THINK_OF LOVELY NEVER QUITE VERY DEARLY THE YOUR SUCH AS AS WHENEVER"),
    counts: [1878, 2864, 4, 31, 3],
    digest: "cdf691ddd39fb821",
    reading_digest: "9d51c4d20fe571d1",
  },
]

// A line that's returned isn't among the sentences, so this also notices if more or fewer are.
// Only the usual wordings are pinned, and paraphrases.tests ties the others to them. Generalities
// are left to sentences.tests.
test "every sentence keeps its claim, verdict and score, and every lie names the same fact" {
  set_time_limit(300s)
  before = settled[each(0..settled.size)]
  present = presents.first_where(one => one.id == before.id) else panic("{before.id} has gone")
  var counts = List.filled(present.facts.size + 1, 0), verdicts = "", readings = ""
  for words in all_sentences(before.tray, present.gift) {
    if usual_wording(words, present.gift) != words or general_object(words) is not none { continue }
    line = Review.of([words], present).lines[0]
    number = if line.verdict is :lie(_, at) { at + 1 } else { 0 }
    counts[number] += 1
    verdicts.add("{write_out(words)}: {number}\n")
    heard = line.awards.map(award => "{fond_reading(award.impression)} {award.points}")
    readings.add("{strict_reading(parse(words, present.gift))}: {heard.join(", ")}\n")
  }

  expect counts == before.counts
  expect codec.hex(sha256.sha256(verdicts)).first_bytes(16) == before.digest
  expect codec.hex(sha256.sha256(readings)).first_bytes(16) == before.reading_digest
}

test "every magnet keeps its position in its tray, so that saved drafts keep their words" {
  for at, before in settled {
    expect presents[at].tray[..before.tray.size].list() == before.tray
  }
}
