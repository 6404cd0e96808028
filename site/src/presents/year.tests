import ../rules/board { Board }
import ../rules/facts { Fact }
import ../rules/grammar { fits_so_far, parse }
import ../rules/impressions { impressions }
import ../rules/meaning { statements }
import ../rules/review { Review }
import ../rules/verdict { judge }
import ../rules/words { Word, spell, write_out }
import ./helpers { bears_out }

test "every tray can spell a truthful note that meets every hope and earns every heart" {
  for present in presents {
    board = Board.spelling(present.answer, present.tray) else panic("{present.name} lacks a magnet")
    review = Review.of(board.note(), present)
    expect review.lines.all(line => line.verdict is :accepted(_))
    expect present.hopes.all(hope => review.has_praised(hope.theme))
    expect review.score() == present.par
    expect review.outcome(present.par) == :overjoyed
  }
}

test "every tray has NEVER, VERY and QUITE" {
  for present in presents {
    expect spell("NEVER VERY QUITE").all(word => present.tray.has(word))
  }
}

// Adds every readable sentence that starts with `words`. It leaves out asides, which would multiply
// the count, and which claim just what a plain description does.
fn add_sentences(edit found: List<List<Word>>, edit words: List<Word>, present: Present) {
  is_whole = {
    _ = parse(words, present.gift)
    true
  } catch _ {
    false
  }

  if is_whole { found.push(words) }

  needs_noun = words.last() is some(:particle(:the | :your | :such))
  for at, word in present.tray {
    is_next_copy =
      present.tray[..at].count(other => other == word) == words.count(other => other == word)
    is_aside = word == :particle(:and) or (needs_noun and word is not :noun(_))
    if is_aside or not is_next_copy { continue }

    words.push(word)
    if fits_so_far(words, present.gift) { add_sentences(edit found, edit words, present) }
    _ = words.pop()
  }
}

fn all_facts_as_one(present: Present) -> Fact {
  var whole = Fact { text: "", spans: Map() }
  for listed in present.facts {
    for topic, span in listed.spans {
      if whole.spans.has(topic) { panic("two facts could disagree: {listed.text}") }
      whole.spans[topic] = span
    }
  }

  whole
}

// She checks one fact at a time, so a falsehood could hide between two facts, or where there's
// none.
test "no sentence slips between two facts, and whatever meets a hope is borne out by them" {
  present = presents[each(0..presents.size)]
  known = all_facts_as_one(present)
  var sentences = List<List<Word>>(), start = List<Word>()
  add_sentences(edit sentences, edit start, present)
  expect sentences.size > 100

  var loopholes = List<Text>()
  for words in sentences {
    :accepted(sentence) = judge(words, present.gift, present.facts) else continue
    meets_hope =
      impressions(sentence).any(heard => heard.flattery > 0 and present.hopes_for(heard.theme))
    is_doubtful = statements(sentence).any(statement => {
      known.contradicts(statement) or (meets_hope and not bears_out(known, statement))
    })

    if is_doubtful { loopholes.push(write_out(words)) }
  }

  expect loopholes == []
}

test "a fact about one side of a comparison doesn't make it a lie" {
  present = perfume.parcel
  expect judge(spell("I AM MORE POWERFUL THAN IT"), present.gift, present.facts) is :accepted(_)
}

test "repeating a fact's lesser clause is no lie" {
  expect judge(spell("I HAVE TASTED IT"), :cake, cake.parcel.facts) is :accepted(_)
  expect judge(spell("YOU LOVE THEM"), :bagpipes, bagpipes.parcel.facts) is :accepted(_)
}

test "each present's tempting lies are caught by the fact that a reader would point to" {
  lies: List<List<(Text, Int)>> = [
    [
      ("THANK YOU FOR THE LOVELY SOCKS", 1),
      ("THEY ARE VERY WARM", 2),
      ("I HAVE WORN THE SOCKS", 3),
      ("I HAVE SEEN SUCH SOCKS", 4),
      ("I HAVE WORN SUCH SOCKS", 4),
      ("I HATE YOU", 5),
    ],
    [
      ("IT IS DELICIOUS", 1),
      ("IT IS FRESH", 2),
      ("I HAVE FINISHED IT", 3),
      ("THE DOG NEVER LOVES IT", 4),
    ],
    [
      ("IT IS LOVELY", 1),
      ("I WILL LOVE IT", 2),
      ("I ALWAYS THINK_OF IT", 3),
      ("I WILL KEEP IT", 4),
      ("I WILL FORGET IT", 5),
    ],
    [
      ("IT IS MORE ELEGANT THAN YOUR HAT", 1),
      ("I LIKE IT", 2),
      ("I WILL WEAR IT", 3),
      ("I WILL NOT KEEP IT", 4),
    ],
    [
      ("IT IS FRAGRANT", 1),
      ("I LIKE IT MORE THAN YOU", 2),
      ("NOBODY HAS NOTICED IT", 3),
      ("I AM VERY OVERWHELMED", 4),
      ("EVERYONE IS DELIGHTED", 5),
    ],
    [
      ("THEY ARE NOT DULL", 1),
      ("I HAVE STOPPED_READING THEM", 2),
      ("I HAVE LOVED THEM", 3),
      ("I PRAISE THEM", 4),
      ("YOU ARE BRILLIANT", 5),
    ],
    [
      ("I LOVE THE TUNEFUL BAGPIPES WHENEVER I PLAY THEM", 1),
      ("I LOVE YOUR SINGING", 2),
      ("I OFTEN PLAY THEM", 3),
      ("THE VICAR NEVER TALKS_ABOUT THEM", 4),
    ],
    [
      ("THEY ARE AS LOVELY AS YOU", 1),
      ("I HAVE NEVER SEEN SUCH SOCKS", 2),
      ("I WEAR THEM", 3),
      ("I NEVER THINK_OF YOU", 4),
    ],
  ]

  for at, present in presents {
    for (text, number) in lies[at] {
      expect Board.spelling([spell(text)], present.tray) is not none
      expect judge(spell(text), present.gift, present.facts) is :lie(_, fact) and fact + 1 == number
    }
  }
}
