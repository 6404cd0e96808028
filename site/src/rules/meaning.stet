// What a sentence strictly claims, which is often much less than it seems to.
import ./facts { Bound, Span, Statement, Topic, at_least, at_most }
import ./sentence { Deed, Description, Remark, Sentence, Strength }
import ./words { Sign, Thing }

pub const living_things: List<Thing> = Thing.all.filter(thing => thing.is_alive())

// A part of a sentence that can be true or false.
pub data Assertion { remark: Remark, condition: Deed? = none }

// Both what the player is told that a sentence claims and what it's judged on come from this list.
pub fn assertions(sentence: Sentence) -> List<Assertion> {
  // No adjective goes unjudged, wherever it stands.
  claim every aside in sentence.asides { result.has(Assertion { remark: :description(aside) }) }

  // The condition doesn't cover an aside: THE LOVELY SOCKS are said to be lovely come what may.
  var asserted = sentence.asides.map(aside => Assertion { remark: :description(aside) })
  if not sentence.remark.is_thanks() {
    asserted.insert(0, Assertion { remark: sentence.remark, condition: sentence.condition })
  }

  asserted
}

// A sentence claims all of these at once.
pub fn statements(sentence: Sentence) -> List<Statement> {
  // Your own thanks to her, and generalities, give a fact nothing to contradict but their asides.
  // Every other sentence does.
  spec thanks_her = sentence.remark is :thanking(deed, _)
    and deed.who == :me
    and deed.thing == :aunt
    and (deed.frequency is not (:not | :never) or deed.extent == :enough)
  spec is_general = sentence.remark is :generality(_, _)
  claim result.is_empty() == ((thanks_her or is_general) and sentence.asides.is_empty())

  assertions(sentence).flat_map(assertion => assertion.statements())
}

fn Assertion.statements(self) -> List<Statement> {
  one_by_one(@remark).filter_map(remark => statement(remark, @condition))
}

// What's said of everyone is said of each living thing, apart from a rival that they're compared
// with. Among those, `:everyone` stands for all the people who have no magnet.
fn one_by_one(remark: Remark) -> List<Remark> {
  if remark.subject() != :everyone { return [remark] }
  living_things.filter(thing => remark.rival() != thing).map(thing => remark.said_of(thing))
}

fn statement(remark: Remark, condition: Deed?) -> Statement? {
  match remark {
    :generality(_, _) => none
    :description(description) => provided(description_bound(description), condition)
    :deed(deed) | :thanking(deed, none) => provided(deed_bound(deed), condition)
    :thanking(deed, some(reason)) => {
      // Whoever never thanks her for the socks may still thank her for something else.
      topic = Topic.thanking_for(deed.who, deed.thing, reason, deed.tense)
      provided(Bound { ..deed_bound(deed), topic }, condition)
    }
    :likeness(description, comparison) => {
      adjective = description.adjective
      own = Topic.quality(description.thing, adjective.quality)
      other = Topic.quality(comparison.rival, adjective.quality)
      compare(own, other, adjective.sign, comparison.is_strict, description.is_negated)
    }
    :preference(deed, comparison) => {
      rival = comparison.rival
      other = if deed.is_rival_a_liker(rival) {
        Deed { ..deed, who: rival }
      } else {
        Deed { ..deed, thing: rival }
      }

      compare(
        deed_topic(deed),
        deed_topic(other),
        deed_sign(deed),
        comparison.is_strict,
        deed.is_negated(),
      )
    }
  }
}

// Whatever is said to happen WHENEVER something else does is true if that never happens.
fn provided(bound: Bound, condition: Deed?) -> Statement {
  deed = condition else return :within(bound)
  :either(deed_bound(Deed { ..deed, frequency: :never }), bound)
}

fn compare(own: Topic, other: Topic, sign: Sign, is_strict: Bool, is_negated: Bool) -> Statement {
  (higher, lower) = if (sign == 1) != is_negated { (own, other) } else { (other, own) }
  if is_strict != is_negated { :above(higher, lower) } else { :not_below(higher, lower) }
}

fn description_bound(description: Description) -> Bound {
  // NOT QUITE WARM is an idiom for "not warm", whereas NOT VERY WARM leaves room for some warmth.
  is_not_quite = description.is_negated and description.degree == :quite
  strength: Strength = if is_not_quite { 1 } else { description.degree.level }
  Bound {
    topic: :quality(description.thing, description.adjective.quality),
    span: reaching(strength, description.adjective.sign, description.is_negated),
  }
}

fn deed_bound(deed: Deed) -> Bound {
  Bound {
    topic: deed_topic(deed),
    span: reaching(deed.strength(), deed_sign(deed), deed.is_negated()),
  }
}

fn deed_topic(deed: Deed) -> Topic {
  if deed.verb.is_feeling() { return :liking(deed.who, deed.thing, deed.tense) }
  :doing(deed.who, deed.verb, deed.thing, deed.tense)
}

fn deed_sign(deed: Deed) -> Sign {
  if deed.verb.liking < 0 { -1 } else { 1 }
}

// The levels that go at least this far in the sign's direction, or if it's negated, all the others.
fn reaching(strength: Strength, sign: Sign, is_negated: Bool) -> Span {
  claim every level in -4..=4 {
    (result.low <= level <= result.high) == ((level * sign >= strength) != is_negated)
  }

  match (sign == 1, is_negated) {
    (true, false) => at_least(strength)
    (true, true) => at_most(strength - 1)
    (false, false) => at_most(-strength)
    (false, true) => at_least(1 - strength)
  }
}
