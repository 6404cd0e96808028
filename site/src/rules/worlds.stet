// Proves that `Fact.contradicts` means what it does in English: that there's no way for the fact
// and the statement both to be true. A world is one way that things could be, and gives every
// topic a level. None of this file is built into the page.
import ./facts { Bound, Fact, Level, Statement, Topic }
import ./meaning { statements }
import ./verdict { judge }
import ./words { Thing, Word }

spec fn bound_holds(bound: Bound, world: fn(Topic) -> Level) -> Bool {
  bound.span.low <= world(bound.topic) <= bound.span.high
}

spec fn fact_holds(fact: Fact, world: fn(Topic) -> Level) -> Bool {
  every topic, span in fact.spans { span.low <= world(topic) <= span.high }
}

spec fn statement_holds(statement: Statement, world: fn(Topic) -> Level) -> Bool {
  match statement {
    :within(bound) => bound_holds(bound, world)
    :either(one, other) => bound_holds(one, world) or bound_holds(other, world)
    :above(higher, lower) => world(higher) > world(lower)
    :not_below(higher, lower) => world(higher) >= world(lower)
  }
}

// Nobody is accused unjustly: if a statement could be true along with a fact, it gets past it.
pub proof fn what_could_be_true_is_no_lie(
  fact: Fact,
  statement: Statement,
  world: fn(Topic) -> Level,
) {
  claim if fact_holds(fact, world) and statement_holds(statement, world) {
    not fact.contradicts(statement)
  }
}

// The same goes for a whole line: it can't be true along with the fact that's shown against it.
pub proof fn a_lie_is_false_if_its_fact_is_true(
  words: [Word],
  gift: Thing,
  listed: [Fact],
  world: fn(Topic) -> Level,
) {
  claim if judge(words, gift, listed) is :lie(sentences, at) and fact_holds(listed[at], world) {
    any sentence in sentences {
      any statement in statements(sentence) { not statement_holds(statement, world) }
    }
  }

  if judge(words, gift, listed) is :lie(sentences, at) and fact_holds(listed[at], world) {
    prove every statement: Statement {
      not (listed[at].contradicts(statement) and statement_holds(statement, world))
    } by {
      what_could_be_true_is_no_lie(listed[at], statement, world)
    }
  }
}

// No lie slips through: if a statement gets past a fact, there's a world where both are true.
pub proof fn what_is_no_lie_could_be_true(fact: Fact, statement: Statement) {
  claim if not fact.contradicts(statement) {
    fact_holds(fact, topic => alibi(fact, statement, topic))
      and statement_holds(statement, topic => alibi(fact, statement, topic))
  }
}

// The world that's kindest to a statement, among those that the fact allows.
spec fn alibi(fact: Fact, statement: Statement, topic: Topic) -> Level {
  known = fact.span(topic)
  match statement {
    :within(bound) => level_toward(bound, fact, topic)
    :either(one, other) =>
      level_toward(if fact.contradicts(:within(one)) { other } else { one }, fact, topic)
    :above(higher, _) | :not_below(higher, _) => if topic == higher {
      known.high
    } else {
      known.low
    }
  }
}

spec fn level_toward(bound: Bound, fact: Fact, topic: Topic) -> Level {
  known = fact.span(topic)
  if topic == bound.topic { max(known.low, bound.span.low) } else { known.low }
}
