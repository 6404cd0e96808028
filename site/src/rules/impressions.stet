// What the aunt takes a sentence to mean. She never looks at the facts for this, only at the words.
import ./sentence { Comparison, Deed, Description, Remark, Sentence, Strength }
import ./uses { is_misuse, is_way_to_use }
import ./words { Quality, Thing, Verb }

// Something that she cares about.
pub type Theme =
  | gratitude
  | virtue(Thing, Quality)
  | fondness(Thing)
  | popularity(Thing)
  | use(Thing)
  | keepsake(Thing)
  | thoughts(Thing)

// From a grave insult to the highest praise.
pub type Flattery = Int where -3 <= it <= 3

// `is_general` says that she got it from a generality, and so is only half fooled.
pub data Impression { theme: Theme, flattery: Flattery, is_general: Bool = false }

// This is empty if she can't see the point of the sentence.
pub fn impressions(sentence: Sentence) -> List<Impression> {
  var heard = sentence.asides.filter_map(aside => hear_description(aside))
  if hear(sentence.remark) is some(impression) { heard.insert(0, impression) }

  // It doesn't cross her mind that WHENEVER might mean never.
  if sentence.condition is some(deed) and is_way_to_use(deed.verb, deed.thing) {
    heard.push(Impression { theme: :use(deed.thing), flattery: 2 })
  }

  heard
}

fn hear(remark: Remark) -> Impression? {
  claim if result is some(heard) { heard.is_general == (remark is :generality(_, _)) }

  match remark {
    :description(description) => hear_description(description)
    :likeness(description, comparison) => hear_likeness(description, comparison)
    :deed(deed) if deed.tense == :precedent => hear_precedent(deed)
    :deed(deed) => Impression { theme: try deed_theme(deed), flattery: deed_flattery(deed) }
    :preference(deed, comparison) => hear_preference(deed, comparison)
    :thanking(deed, reason) => hear_thanking(deed, reason)
    :generality(deed, _) => Impression {
      theme: try deed_theme(deed),
      flattery: deed_flattery(deed),
      is_general: true,
    }
  }
}

// Given a word that could be taken two ways, she takes the flattering one.
fn heard_as(quality: Quality, thing: Thing) -> Quality {
  match quality {
    :oddness => :looks
    :strength => :scent
    :shock => :joy
    :warmth if thing == :aunt => :kindness
    else => quality
  }
}

// Whether she'd think it a compliment for this thing to have this quality.
table is_virtue(quality: Quality, thing: Thing) -> Bool {
  :looks               | _                           => thing.is_dear()
  :warmth or :comfort  | :socks or :cardigan or :hat => true
  :taste or :freshness | :cake                       => true
  :scent               | :perfume                    => true
  :wit                 | :poems or :aunt             => true
  :sound               | :bagpipes or :singing       => true
  :kindness            | :aunt                       => true
  :joy                 | :me                         => true
  _                    | _                           => false
}

fn virtue(thing: Thing, quality: Quality) -> Theme? {
  heard = heard_as(quality, thing)
  if is_virtue(heard, thing) { :virtue(thing, heard) } else { none }
}

fn hear_description(description: Description) -> Impression? {
  sign = description.adjective.sign
  flattery: Flattery = match (description.is_negated, description.degree) {
    (false, degree) => sign * degree.level
    (true, :plain) => -sign
    (true, _) => -1  // NOT VERY STALE is no kinder than NOT VERY FRESH.
  }

  Impression { theme: try virtue(description.thing, description.adjective.quality), flattery }
}

fn hear_likeness(description: Description, comparison: Comparison) -> Impression? {
  (quality, sign) = (description.adjective.quality, description.adjective.sign)
  if description.thing == :everyone and description.is_negated and comparison.rival.is_alive() {
    return Impression { theme: try virtue(comparison.rival, quality), flattery: 3 * sign }
  }

  // A comparison only impresses her if she admires the rival in the same respect.
  if not is_virtue(heard_as(quality, description.thing), comparison.rival) { return none }
  flattery = sign * comparison_flattery(comparison, description.is_negated)
  Impression { theme: try virtue(description.thing, quality), flattery }
}

fn hear_preference(deed: Deed, comparison: Comparison) -> Impression? {
  sign = if is_unwelcome(deed.verb) { -1 } else { 1 }
  if deed.who == :everyone and deed.is_negated() and comparison.rival == :me {
    return Impression { theme: try deed_theme(Deed { ..deed, who: :me }), flattery: 3 * sign }
  }

  if not comparison.rival.is_dear() { return none }
  Impression {
    theme: try deed_theme(deed),
    flattery: sign * comparison_flattery(comparison, deed.is_negated()),
  }
}

fn comparison_flattery(comparison: Comparison, is_negated: Bool) -> Flattery {
  if is_negated { -1 } else if comparison.is_strict { 3 } else { 2 }
}

// If you've never seen such socks, she assumes that they must be the loveliest.
fn hear_precedent(deed: Deed) -> Impression? {
  if deed.who is not (:me | :everyone) { return none }
  quality: Quality = match deed.verb {
    :see => :looks
    :wear => :comfort
    :taste => :taste
    :read => :wit
    :play => :sound
    else => return none
  }

  flattery: Flattery = match deed.frequency {
    :never => 3
    :not => 2
    :unstated | :often | :always => -1
  }

  Impression { theme: try virtue(deed.thing, quality), flattery }
}

fn hear_thanking(deed: Deed, reason: Thing?) -> Impression? {
  if deed.who != :me or deed.thing != :aunt { return none }
  flattery = deed_flattery(deed)
  says_what_for = flattery > 0 and reason?.role == :gift
  Impression {
    theme: :gratitude,
    flattery: if says_what_for { min(flattery + 1, 3) } else { flattery },
  }
}

fn deed_theme(deed: Deed) -> Theme? {
  thing = deed.thing
  if not thing.is_dear() or is_misuse(deed.verb, thing) { return none }
  if deed.who.role == :bystander { return :popularity(thing) }
  if deed.who != :me { return none }
  if is_way_to_use(deed.verb, thing) { return :use(thing) }

  match deed.verb {
    :like | :love | :hate | :tire_of => :fondness(thing)
    :think_of | :talk_about => :thoughts(thing)
    :forget if thing == :aunt => :thoughts(thing)
    :keep | :forget if thing.role == :gift => :keepsake(thing)
    :praise => virtue(thing, :wit)
    else => none
  }
}

fn deed_flattery(deed: Deed) -> Flattery {
  is_never = deed.frequency == :never or deed.tense == :ability
  match (is_unwelcome(deed.verb), deed.is_negated() and deed.extent != :enough) {
    (false, false) => heard_strength(deed)
    (true, false) => -heard_strength(deed)
    (false, true) => if is_never { -2 } else { -1 }
    (true, true) => if deed.verb == :hate { 1 } else if is_never { 3 } else { 2 }
  }
}

// ALWAYS makes a feeling sound stronger, though it claims no more.
fn heard_strength(deed: Deed) -> Strength {
  is_lasting = deed.verb.is_feeling() and deed.frequency == :always
  if is_lasting { min(deed.strength() + 1, 3) } else { deed.strength() }
}

fn is_unwelcome(verb: Verb) -> Bool { verb is :hate | :forget | :tire_of | :stop_reading }
