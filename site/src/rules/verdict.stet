// Decides whether a line of magnets is unreadable, a lie, or acceptable.
import ./facts { Fact }
import ./grammar { has_unclear_scope, is_joined_at, parse, parse_line }
import ./meaning { statements }
import ./sentence { Sentence }
import ./unreadable { Unreadable }
import ./words { Thing, Word }

// A line that's read has one sentence or two. A lie holds the position of the first fact that
// either contradicts.
pub type Verdict = returned(Unreadable) | lie(List<Sentence>, fact: Size) | accepted(List<Sentence>)

pub fn judge(words: [Word], gift: Thing, facts: [Fact]) -> Verdict {
  claim match result {
    :returned(_) => try_parse(words, gift) is none
    :lie(sentences, at) =>
      try_parse(words, gift) == sentences and at < facts.size and is_against(facts[at], sentences)
    :accepted(sentences) => try_parse(words, gift) == sentences
      and every fact in facts { not is_against(fact, sentences) }
  }

  // A lie names the first listed fact that any of its sentences contradicts.
  claim if result is :lie(sentences, at) {
    every earlier in 0..at { not is_against(facts[earlier], sentences) }
  }

  claim if has_unclear_scope(words) {
    result is :returned(problem) and problem.cause == :limit(:whenever_with_and)
  }

  sentences = parse_line(words, gift) catch problem { return :returned(problem) }
  claimed = sentences.flat_map(sentence => statements(sentence))
  found = facts.find_where(fact => claimed.any(statement => fact.contradicts(statement)))
  if found is some(at) { :lie(sentences, at) } else { :accepted(sentences) }
}

// A joined line that she reads has two halves that she'd read alone, and is a lie exactly when one
// of them is.
pub proof fn a_joined_line_is_as_true_as_its_halves(
  words: [Word],
  joint: Size,
  gift: Thing,
  facts: [Fact],
) {
  require try_parse(words, gift) is some(sentences) and is_joined_at(joint, words, gift, sentences)

  claim if judge(words, gift, facts) returns whole
      and judge(words[..joint], gift, facts) returns first
      and judge(words[joint + 1..], gift, facts) returns second {
    first is not :returned(_)
      and second is not :returned(_)
      and (whole is :lie(_, _)) == (first is :lie(_, _) or second is :lie(_, _))
  }

  prove not words.has(:particle(:whenever))
  prove not words[..joint].has(:particle(:whenever))
  prove not words[joint + 1..].has(:particle(:whenever))
}

fn try_parse(words: [Word], gift: Thing) -> List<Sentence>? {
  parse_line(words, gift) catch _ { none }
}

spec fn is_against(fact: Fact, sentences: [Sentence]) -> Bool {
  any sentence in sentences { is_against_one(fact, sentence) }
}

spec fn is_against_one(fact: Fact, sentence: Sentence) -> Bool {
  any statement in statements(sentence) { fact.contradicts(statement) }
}
