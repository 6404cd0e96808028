// Decides whether a line of magnets is unreadable, a lie, or acceptable.
import ./facts { Fact }
import ./grammar { parse_line }
import ./meaning { statements }
import ./reader { Unreadable }
import ./sentence { Sentence }
import ./words { Thing, Word }

// A line that's read has one sentence or two. A lie holds the position of the first fact that
// either contradicts.
pub type Verdict = returned(Unreadable) | lie(List<Sentence>, fact: Size) | accepted(List<Sentence>)

pub fn judge(words: [Word], gift: Thing, facts: [Fact]) -> Verdict {
  claim match result {
    :returned(_) => try_parse(words, gift) is none
    :lie(sentences, at) =>
      try_parse(words, gift) == sentences and at < facts.size and is_against(facts[at], sentences)
    :accepted(sentences) => try_parse(words, gift) == sentences
      and every fact in facts { not is_against(fact, sentences) }
  }

  sentences = parse_line(words, gift) catch problem { return :returned(problem) }
  claimed = sentences.flat_map(sentence => statements(sentence))
  found = facts.find_where(fact => claimed.any(statement => fact.contradicts(statement)))
  if found is some(at) { :lie(sentences, at) } else { :accepted(sentences) }
}

fn try_parse(words: [Word], gift: Thing) -> List<Sentence>? {
  parse_line(words, gift) catch _ { none }
}

spec fn is_against(fact: Fact, sentences: [Sentence]) -> Bool {
  any sentence in sentences {
    any statement in statements(sentence) { fact.contradicts(statement) }
  }
}
