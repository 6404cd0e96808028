// Compares a joined line with its two sentences on separate lines.
import ../rules/grammar { fits_so_far }
import ../rules/present { Present }
import ../rules/review { Award, Line, Review }
import ../rules/sentence { Sentence }
import ../rules/words { Word, spell, write_out }
import ./helpers { all_sentences }
import ./year { presents }

fn fact_of(line: Line) -> Size? {
  if line.verdict is :lie(_, at) { at } else { none }
}

fn sentences_of(line: Line) -> List<Sentence> {
  match line.verdict {
    :lie(sentences, _) | :accepted(sentences) => sentences
    :returned(_) => []
  }
}

// There are too many pairs to try them all. This has a sentence for each word that can begin or end
// one, with each verdict and score that it can then get. Every fifth is also given cut short.
fn samples(present: Present) -> List<List<Word>> {
  var kinds = Map<(Bool, Word, Size?, Int), List<Word>>()
  for words in all_sentences(
    present.tray.filter(word => word is not :particle(:and)),
    present.gift,
  ) {
    line = Review.of([words], present).lines[0]
    kinds[(true, words[0], fact_of(line), line.points())] = words
    kinds[(false, words[words.size - 1], fact_of(line), line.points())] = words
  }

  var found = List<List<Word>>()
  for at, words in kinds.values() {
    found.push(words)
    if at % 5 == 0 { found.push(words[..words.size - 1].list()) }
  }

  found
}

fn expect_same_as_apart(first: List<Word>, second: List<Word>, present: Present) {
  words = first + spell("AND") + second
  text = write_out(words)
  joined = Review.of([words], present).lines[0]
  apart = Review.of([first, second], present).lines
  if words.has(:particle(:whenever)) {
    expect joined.verdict is :returned(problem) and problem.cause == :limit(:whenever_with_and)
  } else if apart.any(line => line.verdict is :returned(_)) {
    expect (text, sentences_of(joined)) == (text, [])
  } else {
    fact = apart.filter_map(fact_of).min()
    both = apart[0].awards + apart[1].awards.map(award => Award { ..award, half: 1 })
    expect (text, sentences_of(joined)) == (text, apart.flat_map(sentences_of))
    expect (text, fact_of(joined)) == (text, fact)
    expect (text, joined.awards) == (text, if fact is none { both } else { [] })

    // Each of its words would have been underlined.
    for size in 1..=words.size { expect fits_so_far(words[..size], present.gift) }
  }
}

test "a joined line is read, judged and scored as its halves are" {
  set_time_limit(300s)
  present = presents[each(0..presents.size)]
  halves = samples(present)
  expect halves.size > 40
  for first in halves {
    for second in halves { expect_same_as_apart(first, second, present) }
  }
}
