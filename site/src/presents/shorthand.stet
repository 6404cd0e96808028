// Short ways to write down what a fact means.
import ../rules/facts { Bound, Fact, Span, Tense, at_most }
import ../rules/words { Quality, Thing, Verb }

pub const not_at_all = at_most(0)

// Each feeling and deed says which times it covers: only those that the English states or plainly
// implies. `so_far` is for what has never happened, and so doesn't now.
pub const now: List<Tense> = [:present]
pub const already: List<Tense> = [:perfect]
pub const so_far: List<Tense> = [:present, :perfect]
pub const for_good: List<Tense> = [:present, :future]

pub fn fact(text: Str, parts: [List<Bound>]) -> Fact {
  Fact { text, spans: Map.of(parts.flat_map(part => part), bound => (bound.topic, bound.span)) }
}

pub fn quality(thing: Thing, respect: Quality, span: Span) -> List<Bound> {
  [Bound { topic: :quality(thing, respect), span }]
}

pub fn liking(who: Thing, thing: Thing, span: Span, tenses: [Tense]) -> List<Bound> {
  tenses.map(tense => Bound { topic: :liking(who, thing, tense), span })
}

pub fn doing(who: Thing, verb: Verb, thing: Thing, span: Span, tenses: [Tense]) -> List<Bound> {
  tenses.map(tense => Bound { topic: :doing(who, verb, thing, tense), span })
}
