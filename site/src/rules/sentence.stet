// The shape of a sentence that the grammar has read.
import ./facts { Tense }
import ./words { Adjective, Thing, Verb }

// In I LOVE THE WARM SOCKS WHENEVER I WEAR THEM, the remark is that I love the socks, the
// condition is that I wear them, and it's an aside that they're warm.
pub data Sentence { remark: Remark, condition: Deed?, asides: List<Description> }

// A `thanking` is any remark whose verb is THANK, even I NEVER THANK YOU.
// A `generality`, such as I LOVE WARM SOCKS, is about a sort of thing and not the thing itself.
pub type Remark =
  | description(Description)
  | likeness(Description, Comparison)
  | deed(Deed)
  | preference(Deed, Comparison)
  | thanking(Deed, reason: Thing?)
  | generality(Deed, List<Qualifier>)

pub table Degree | level: Strength {
  plain          | 1
  quite          | 2
  very           | 3
}

pub type Strength = Int where 1 <= it <= 3

// An adjective that stands before a noun.
pub data Qualifier { degree: Degree, adjective: Adjective }

pub data Description {
  thing: Thing,
  is_negated: Bool = false,
  degree: Degree = :plain,
  adjective: Adjective,
}

pub type Frequency = unstated | not | never | often | always
pub type Extent = unstated | very_much | enough

// Something that someone does or feels.
pub data Deed {
  who: Thing,
  tense: Tense = :present,
  frequency: Frequency = :unstated,
  verb: Verb,
  thing: Thing,
  extent: Extent = :unstated,
}

pub fn Deed.is_negated(self) -> Bool { @frequency is :not | :never }

// MORE THAN is strict, and AS MUCH AS isn't.
pub data Comparison { is_strict: Bool, rival: Thing }

// English doesn't say whether I LIKE IT MORE THAN THE DOG compares two likers or two things that
// are liked. This takes the rival for a liker if it's the writer, or if it's alive and what's liked
// isn't.
pub fn Deed.is_rival_a_liker(self, rival: Thing) -> Bool {
  rival == :me or (rival.is_alive() and not @thing.is_alive())
}

// How much of the feeling, or how often the deed, is being asserted or denied.
pub fn Deed.strength(self) -> Strength {
  if @extent == :enough { return 3 }
  if @verb is :love | :hate {
    return if @extent == :very_much { 3 } else { 2 }
  }

  if @extent == :very_much { return 2 }
  if @verb.is_feeling() { return 1 }

  match @frequency {
    :always => 3
    :often => 2
    :unstated | :not | :never => 1
  }
}

// Thanks are a thanking that's done just by saying it, from the writer to her, and so they claim
// nothing. I CANNOT THANK YOU ENOUGH is no refusal.
pub fn Remark.is_thanks(self) -> Bool {
  :thanking(deed, _) = self else return false
  deed.who == :me and deed.thing == :aunt and (not deed.is_negated() or deed.extent == :enough)
}

pub fn Remark.subject(self) -> Thing {
  match self {
    :description(description) | :likeness(description, _) => description.thing
    :deed(deed) | :preference(deed, _) | :thanking(deed, _) | :generality(deed, _) => deed.who
  }
}

pub fn Remark.rival(self) -> Thing? {
  match self {
    :likeness(_, comparison) | :preference(_, comparison) => comparison.rival
    :description(_) | :deed(_) | :thanking(_, _) | :generality(_, _) => none
  }
}

// The same remark with another subject.
pub fn Remark.said_of(self, who: Thing) -> Remark {
  match self {
    :description(description) => :description(Description { ..description, thing: who })
    :likeness(description, comparison) =>
      :likeness(Description { ..description, thing: who }, comparison)
    :deed(deed) => :deed(Deed { ..deed, who })
    :preference(deed, comparison) => :preference(Deed { ..deed, who }, comparison)
    :thanking(deed, reason) => :thanking(Deed { ..deed, who }, reason)
    :generality(deed, qualifiers) => :generality(Deed { ..deed, who }, qualifiers)
  }
}
