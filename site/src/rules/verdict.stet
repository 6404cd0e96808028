// Decides whether a line of magnets is unreadable, a lie, or acceptable.
import ./facts { Fact }
import ./grammar { parse }
import ./meaning { statements }
import ./reader { Unreadable }
import ./sentence { Sentence }
import ./words { Thing, Word }

// A lie holds the position of the fact that it contradicts.
pub type Verdict = returned(Unreadable) | lie(Sentence, fact: Size) | accepted(Sentence)

pub fn judge(words: [Word], gift: Thing, facts: [Fact]) -> Verdict {
  claim match result {
    :returned(_) => try_parse(words, gift) is none
    :lie(sentence, at) =>
      try_parse(words, gift) == sentence and at < facts.size and is_against(facts[at], sentence)
    :accepted(sentence) => try_parse(words, gift) == sentence
      and every fact in facts { not is_against(fact, sentence) }
  }

  sentence = parse(words, gift) catch problem { return :returned(problem) }
  claimed = statements(sentence)
  found = facts.find_where(fact => claimed.any(statement => fact.contradicts(statement)))
  if found is some(at) { :lie(sentence, at) } else { :accepted(sentence) }
}

fn try_parse(words: [Word], gift: Thing) -> Sentence? {
  parse(words, gift) catch _ { none }
}

spec fn is_against(fact: Fact, sentence: Sentence) -> Bool {
  any statement in statements(sentence) { fact.contradicts(statement) }
}
