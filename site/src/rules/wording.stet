// Puts what the grammar has worked out into plain English for the player.
import ./impressions { Impression }
import ./meaning { Assertion, assertions }
import ./sentence { Comparison, Deed, Description, Qualifier, Remark, Sentence }
import ./words { Adjective, Quality, Thing, Word }

const claims_nothing = "nothing, since thanks are neither true nor false"

// What a sentence strictly claims, such as "you have never seen anything like the socks".
pub fn strict_reading(sentence: Sentence) -> Text {
  parts = assertions(sentence).map(assertion => spell_out(assertion))
  if parts.is_empty() { claims_nothing } else { parts.join("; and ") }
}

// The same for a whole line, which may have two sentences.
pub fn strict_reading_of_line(sentences: [Sentence]) -> Text {
  [first, second] = sentences else return strict_reading(sentences[0])
  "first, {strict_reading(first)}; and second, {strict_reading(second)}"
}

fn spell_out(assertion: Assertion) -> Text {
  deed = assertion.condition else return restate(assertion.remark)
  "either {recount(Deed { ..deed, frequency: :never })}, or {restate(assertion.remark)}"
}

fn restate(remark: Remark) -> Text {
  match remark {
    :description(description) => describe(description)
    :deed(deed) | :thanking(deed, none) => recount(deed)
    :thanking(deed, some(reason)) => "{recount(deed)} for {reason.label}"
    :generality(deed, qualifiers) => recount_of(deed, in_general(deed.thing, qualifiers))
    :likeness(description, comparison) => {
      relation = relation_words(comparison, description.is_negated)
      "{with_be(description.thing)} {relation} {gloss(description.adjective)} than {comparison.rival.label}"
    }
    :preference(deed, comparison) => {
      rival = comparison.rival
      feeling = recount(Deed { ..deed, frequency: :unstated })
      ending = if deed.is_rival_a_liker(rival) { agreeing(rival, " does", " do") } else { "" }
      "{feeling} {relation_words(comparison, deed.is_negated())} than {rival.label}{ending}"
    }
  }
}

fn relation_words(comparison: Comparison, is_negated: Bool) -> Text {
  match (comparison.is_strict, is_negated) {
    (true, false) => "more"
    (true, true) => "no more"
    (false, false) => "no less"
    (false, true) => "less"
  }
}

fn describe(description: Description) -> Text {
  degree = match description.degree {
    :very => "very "
    :quite if not description.is_negated => "quite "
    else => ""
  }

  rest = "{degree}{gloss(description.adjective)}"
  if not description.is_negated { return "{with_be(description.thing)} {rest}" }
  if description.thing == :everyone {
    "nobody is {rest}"
  } else {
    "{with_be(description.thing)} not {rest}"
  }
}

// The words that can be taken two ways are given their less flattering sense.
fn gloss(adjective: Adjective) -> Text {
  match adjective {
    :striking => "hard to ignore"
    :powerful => "strong"
    :overwhelmed => "shaken"
    else => adjective.name
  }
}

fn in_general(thing: Thing, qualifiers: [Qualifier]) -> Text {
  var text = ""
  for qualifier in qualifiers {
    if qualifier.degree != :plain { text.add("{qualifier.degree.name} ") }
    text.add("{gloss(qualifier.adjective)} ")
  }

  "{text}{thing.name} in general"
}

fn recount(deed: Deed) -> Text { recount_of(deed, deed.thing.label) }

fn recount_of(deed: Deed, object: Str) -> Text {
  is_nobody = deed.who == :everyone and deed.is_negated()
  who = if is_nobody { "nobody" } else { deed.who.label }
  verb = verb_phrase(if is_nobody { Deed { ..deed, frequency: :unstated } } else { deed })
  other = if deed.is_negated() { "anything" } else { "something" }
  like = if deed.tense == :precedent { "{other} else like " } else { "" }
  extent = match deed.extent {
    :unstated => ""
    :very_much => " very much"
    :enough => " fully, or perhaps at all"
  }

  "{who} {verb} {like}{object}{extent}"
}

fn verb_phrase(deed: Deed) -> Text {
  (who, verb) = (deed.who, deed.verb)
  adverb = if deed.frequency == :unstated { "" } else { "{deed.frequency.name} " }
  match deed.tense {
    :present if deed.frequency == :not => "{agreeing(who, "does", "do")} not {verb.base}"
    :present => "{adverb}{agreeing(who, verb.third_person, verb.base)}"
    :perfect | :precedent => "{agreeing(who, "has", "have")} {adverb}{verb.participle}"
    :future => "will {adverb}{verb.base}"
    :ability => if deed.is_negated() { "can’t {verb.base}" } else { "can {verb.base}" }
  }
}

fn agreeing(thing: Thing, singular: Str, plural: Str) -> Text {
  if thing.is_plural { plural } else { singular }
}

fn with_be(thing: Thing) -> Text { "{thing.label} {agreeing(thing, "is", "are")}" }

// What the aunt takes it to mean, such as "the socks are wonderfully lovely".
pub fn fond_reading(impression: Impression) -> Text {
  pick = Int(max(impression.flattery, 0))
  match impression.theme {
    :gratitude => "you are {["ungrateful", "polite", "grateful", "deeply grateful"][pick]}"
    :virtue(thing, quality) =>
      "{with_be(thing)} {["not", "rather", "really", "wonderfully"][pick]} {praise(quality)}"
    :fondness(thing) => "you {["don’t care for", "like", "love", "adore"][pick]} {thing.label}"
    :popularity(thing) =>
      "{with_be(thing)} {["unpopular", "admired", "a success", "a triumph"][pick]}"
    :use(thing) =>
      "you {["neglect", "have tried", "spend hours with", "live for"][pick]} {thing.label}"
    :keepsake(thing) => "you will {["discard", "keep", "cherish", "treasure"][pick]} {thing.label}"
    :thoughts(thing) =>
      "you {["ignore", "remember", "daydream about", "dream only of"][pick]} {thing.label}"
  }
}

table praise(quality: Quality) -> Str {
  :looks or :oddness  => "lovely"
  :warmth             => "warm"
  :comfort            => "comfortable"
  :taste              => "delicious"
  :freshness          => "fresh"
  :scent or :strength => "fragrant"
  :wit                => "clever"
  :sound              => "tuneful"
  :kindness           => "kind"
  :joy or :shock      => "thrilled"
}

// A line as it would be written by hand, such as "Nobody likes it more than I".
pub fn as_prose(words: [Word]) -> Text {
  text = words
    .map(word => if word == :particle(:i) { word.text() } else { word.text().lower_ascii() })
    .join(" ")
  initial = text.first_bytes(1)
  initial.upper_ascii() + text[initial.size..]
}
