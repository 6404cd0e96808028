// Facts, the statements that a sentence makes, and the rule for when one contradicts the other.
import ./words { Quality, Thing, Verb }

// `precedent` is for SUCH. It asks about other things like this one, and not about the thing
// itself.
pub type Tense = present | perfect | future | ability | precedent

// Something that has a level, such as how warm the socks are, or how often you've worn them.
pub type Topic =
  | quality(Thing, Quality)
  | liking(who: Thing, thing: Thing, tense: Tense)
  | doing(who: Thing, verb: Verb, thing: Thing, tense: Tense)
  | thanking_for(who: Thing, thing: Thing, reason: Thing, tense: Tense)

// 1 is WARM, 2 is QUITE WARM and 3 is VERY WARM, and the levels below 0 are their opposites.
// For a deed, 1 is at least once, 2 is OFTEN and 3 is ALWAYS, and anything lower is NEVER.
// No word names 4 or -4. They leave room for something to be warmer than what's VERY WARM.
pub type Level = Int where -4 <= it <= 4

pub data Span { low: Level, high: Level } where low <= high

pub fn at_least(level: Level) -> Span { Span { low: level, high: 4 } }
pub fn at_most(level: Level) -> Span { Span { low: -4, high: level } }
pub fn exactly(level: Level) -> Span { Span { low: level, high: level } }

// Says that a topic's level is within a span.
pub data Bound { topic: Topic, span: Span }

pub type Statement =
  | within(Bound)
  | either(Bound, Bound)
  | above(higher: Topic, lower: Topic)
  | not_below(higher: Topic, lower: Topic)

// `text` is what the player reads, and `spans` is what it means.
pub data Fact { text: Text, spans: Map<Topic, Span> }

// A topic that a fact doesn't mention could be at any level.
pub fn Fact.span(self, topic: Topic) -> Span { @spans.get(topic) else at_least(-4) }

fn Fact.rules_out(self, bound: Bound) -> Bool {
  known = @span(bound.topic)
  known.high < bound.span.low or bound.span.high < known.low
}

pub fn Fact.contradicts(self, statement: Statement) -> Bool {
  match statement {
    :within(bound) => @rules_out(bound)
    :either(one, other) => @rules_out(one) and @rules_out(other)
    :above(higher, lower) => higher == lower or @span(higher).high <= @span(lower).low
    :not_below(higher, lower) => @span(higher).high < @span(lower).low
  }
}
