// The grammar, in which square brackets mark what's optional.
//
//   line      = sentence [AND sentence], but never with both AND and WHENEVER
//   sentence  = subject predicate [WHENEVER I verb object]  |  THANK object [extent] [FOR object]
//   predicate = be [NOT] [degree] adjective [AND [NOT] [degree] adjective]…
//             | be [NOT] (MORE adjective THAN | AS adjective AS) rival
//             | [HAVE | WILL | DO | CANNOT] [NOT | NEVER | OFTEN | ALWAYS] verb object [ending]
//             | the same, with LIKE, LOVE or HATE, and a sort in place of the object
//   ending    = extent  |  (MORE THAN | AS MUCH AS) rival
//   extent    = VERY MUCH  |  DEARLY  |  ENOUGH
//   sort      = [[degree] adjective]… (SOCKS | CAKE | PERFUME | POEMS | BAGPIPES | SINGING)
//
// A sentence with a sort is a generality, and takes no denial, ALWAYS, comparison or WHENEVER.
// WHENEVER can't go with THANK, a comparison or a list of adjectives, which `Reader.begin` sees to.
// Outside the past tense, only LIKE, LOVE, HATE and THANK take an object with SUCH.
//
// These other wordings give just the Sentence that the usual one does:
//
//   I TASTED IT                          I HAVE TASTED IT
//   WHENEVER I PLAY IT I LOVE YOU        I LOVE YOU WHENEVER I PLAY IT
//   I PLAY IT OFTEN                      I OFTEN PLAY IT
//   I DEARLY LOVE YOU                    I LOVE YOU DEARLY
//   YOU ARE AS KIND AS I AM              YOU ARE AS KIND AS I
//   MOTHS LOVE THEM                      THE MOTHS LOVE THEM
//   THEY ARE WARM SOCKS                  THEY ARE WARM
import ./facts { Tense }
import ./reader { Person, Reader, Subject }
import ./sentence { Comparison, Deed, Description, Extent, Frequency, Remark, Sentence }
import ./unreadable { Need, Unreadable }
import ./uses { can_follow_whenever }
import ./words { Form, Particle, Thing, Verb, Word }

// Reads a line as one sentence, or as two that AND joins.
pub fn parse_line(words: [Word], gift: Thing) -> List<Sentence> fails Unreadable {
  // What's readable as one sentence is read as that, unless it has both AND and WHENEVER.
  claim if parse(words, gift) returns only and not has_unclear_scope(words) {
    succeeds and result == [only]
  }

  claim if has_unclear_scope(words) { fails }

  // Anything else that's read is just the two sentences on either side of an AND.
  claim if succeeds and parse(words, gift) fails {
    any joint in 0..words.size { is_joined_at(joint, words, gift, result) }
  }

  and_at = words.find(:particle(:and)) else return parse_sentences(words, gift)
  whenever_at = words.find(:particle(:whenever)) else return parse_sentences(words, gift)

  // She gives this reason whatever else is wrong, but still stops at the first word that can't fit.
  clash = max(and_at, whenever_at)
  _ = parse_sentences(words[..clash], gift) catch problem {
    fail Unreadable { at: problem.at, cause: :limit(:whenever_with_and) }
  }

  fail Unreadable { at: clash, cause: :limit(:whenever_with_and) }
}

pub spec fn has_unclear_scope(words: [Word]) -> Bool {
  words.has(:particle(:and)) and words.has(:particle(:whenever))
}

pub spec fn is_joined_at(joint: Int, words: [Word], gift: Thing, sentences: [Sentence]) -> Bool {
  0 <= joint < words.size
    and words[joint] == :particle(:and)
    and parse(words[..joint], gift) returns first
    and parse(words[joint + 1..], gift) returns second
    and sentences == [first, second]
}

fn parse_sentences(words: [Word], gift: Thing) -> List<Sentence> {
  only = parse(words, gift) catch problem { return parse_halves(words, gift, problem) }
  [only]
}

// Each half is read just as it would be alone. `problem` is why the words aren't one sentence.
fn parse_halves(words: [Word], gift: Thing, problem: Unreadable) -> List<Sentence> {
  claim if succeeds {
    any at in 0..words.size { is_joined_at(at, words, gift, result) }
  }

  // One sentence gives out at the AND, or just after it if that could have gone on with a list.
  could_be_list = words.get(problem.at - 1) == Word.particle(:and)
  joint = if could_be_list { problem.at - 1 } else { problem.at }
  if words.get(joint) != Word.particle(:and) { fail problem }

  first = parse(words[..joint], gift)
  second = parse(words[joint + 1..], gift) catch later {
    opening: Need = if could_be_list { :continuation } else { :sentence }
    fail Unreadable {
      at: joint + 1 + later.at,
      cause: if later.at == 0 { :need(opening) } else { later.cause },
    }
  }

  [first, second]
}

pub fn parse(words: [Word], gift: Thing) -> Sentence fails Unreadable {
  var reader = Reader(words, gift)
  var condition = read_condition(edit reader)
  early_asides = reader.asides.size
  remark = read_remark(edit reader)
  if condition is none { condition = read_condition(edit reader) }
  if reader.peek() is not none { fail reader.stuck(:full_stop) }

  // The condition's adjectives are listed last, wherever it stands.
  asides = reader.asides[early_asides..] + reader.asides[..early_asides]
  Sentence { remark, condition, asides }
}

// Whether the grammar has no objection to any of these words, though it may want more of them.
pub fn fits_so_far(words: [Word], gift: Thing) -> Bool {
  _ = parse_line(words, gift) catch problem { return problem.at == words.size }
  true
}

fn read_remark(edit reader: Reader) -> Remark {
  if reader.peek() == Word.verb(:thank, :base) { return read_bare_thank(edit reader) }
  subject = reader.subject()
  read_predicate(edit reader, subject)
}

// THANK needs no subject, and is then said by the writer. Nothing can come before such a THANK, so
// it takes no OFTEN or ALWAYS after its object either.
fn read_bare_thank(edit reader: Reader) -> Remark {
  reader.begin(:thank)
  reader.advance()
  thing = reader.object()
  read_ending(edit reader, Deed { who: :me, verb: :thank, thing })
}

table agrees(particle: Particle, person: Person) -> Bool {
  :am                  | :first            => true
  :are                 | :plural           => true
  :is or :has or :does | :third            => true
  :have or :do         | :first or :plural => true
  :will or :cannot     | _                 => true
  _                    | _                 => false
}

fn read_predicate(edit reader: Reader, subject: Subject) -> Remark {
  some(:particle(helper)) = reader.peek() else return read_without_helper(edit reader, subject)
  (tense, form): (Tense, Form?) = match helper {
    :am | :is | :are => (:present, none)
    :do | :does => (:present, :base)
    :have | :has => (:perfect, :participle)
    :will => (:future, :base)
    :cannot if not subject.is_nobody => (:ability, :base)
    else => return read_without_helper(edit reader, subject)
  }

  if not agrees(helper, subject.person()) { fail reader.stuck(:other_form) }
  reader.advance()
  verb_form = form else return read_description(edit reader, subject)
  opening = read_opening(edit reader, subject, tense, verb_form)
  read_deed(edit reader, opening)
}

fn read_without_helper(edit reader: Reader, subject: Subject) -> Remark {
  // NOT has to follow a helping verb, as in I DO NOT.
  if reader.sees(:not) { fail reader.stuck(:verb) }
  form: Form = if subject.person() == :third { :third_person } else { :base }
  opening = read_opening(edit reader, subject, :present, form, may_be_past: true)
  read_deed(edit reader, opening)
}

fn read_description(edit reader: Reader, subject: Subject) -> Remark {
  thing = subject.thing
  is_negated = subject.is_nobody or reader.eat(:not)
  if reader.sees_comparison() { return read_likeness(edit reader, thing, is_negated) }

  description = Description {
    thing,
    is_negated,
    degree: reader.degree(),
    adjective: reader.adjective(),
  }

  if not subject.is_nobody and reader.sees(:and) {
    reader.begin(:list)
    reader.further_descriptions(thing)
  }

  if thing.names_a_sort() { reader.eat_noun(thing) }
  :description(description)
}

// Reads a comparison of adjectives, from its MORE or its first AS.
fn read_likeness(edit reader: Reader, thing: Thing, is_negated: Bool) -> Remark {
  reader.begin(:comparison)
  is_strict = reader.sees(:more)
  reader.advance()
  description = Description { thing, is_negated, adjective: reader.adjective() }
  reader.insist_on(if is_strict { :than } else { :as }, :comparison)
  rival = read_rival(edit reader, [thing])
  if rival == :me { reader.eat(:am) }
  :likeness(description, Comparison { is_strict, rival })
}

// A deed as far as its verb, such as I HAVE NEVER SEEN.
data Opening {
  who: Thing,
  tense: Tense,
  frequency: Frequency,
  is_quite: Bool,
  extent: Extent,
  verb: Verb,
}

fn Opening.done_to(self, thing: Thing) -> Deed {
  Deed { who: @who, tense: @tense, frequency: @frequency, verb: @verb, thing, extent: @extent }
}

// OFTEN or ALWAYS stands before the verb, in the place that NOT, NEVER or QUITE would take. If that
// place is free, it may come straight after the object instead, and then it ends the clause.
fn Opening.allows_late_habit(self) -> Bool { @frequency == :unstated and not @is_quite }

fn read_opening(
  edit reader: Reader,
  subject: Subject,
  tense: Tense,
  form: Form,
  may_be_past: Bool = false,
) -> Opening {
  frequency = read_frequency(edit reader, subject, tense)

  // I QUITE LIKE IT says no more than I LIKE IT.
  is_quite = frequency == :unstated and reader.eat(:quite)
  is_dearly = reader.eat(:dearly)
  if is_dearly and reader.peek() is not some(:verb(:love, _)) { fail reader.stuck(:love) }
  some(:verb(verb, written_form)) = reader.peek() else fail reader.stuck(:verb)
  if is_quite and not verb.is_feeling() { fail reader.stuck(:feeling) }
  if verb == :thank { reader.begin(:thank) }

  // I READ THEM could be past or present, and is taken for the present.
  written = verb.spelling(written_form)
  is_past = written != verb.spelling(form)
  if is_past and not (may_be_past and written == verb.past()) { fail reader.stuck(:other_form) }
  reader.advance()

  is_perfect = is_past or tense == :perfect
  if not is_perfect { refuse_unclear_such(reader, verb) }
  Opening {
    who: subject.thing,
    tense: if not is_perfect { tense } else if reader.sees(:such) { :precedent } else { :perfect },
    frequency,
    is_quite,
    extent: if is_dearly { :very_much } else { :unstated },
    verb,
  }
}

// I WEAR SUCH SOCKS could be about hers or about others, and a fact may rule out only the first.
fn refuse_unclear_such(reader: Reader, verb: Verb) {
  if reader.sees(:such) and not verb.is_feeling() and verb != :thank {
    fail reader.refusal(:unclear_such)
  }
}

// Reads a verb's object, and the rest of its clause.
fn read_deed(edit reader: Reader, opening: Opening) -> Remark {
  if opening.verb.is_feeling() and reader.sees_sort() {
    return read_generality(edit reader, opening)
  }

  var deed = opening.done_to(reader.object())
  if opening.allows_late_habit() and (reader.sees(:often) or reader.sees(:always)) {
    deed.frequency = read_habit(edit reader)
    return if deed.verb == :thank { :thanking(deed, none) } else { :deed(deed) }
  }

  read_ending(edit reader, deed)
}

// A generality takes no denial, ALWAYS, comparison or WHENEVER. If one came earlier, it's the sort
// that doesn't fit, since THE or YOUR would have done. If one comes later, it's that word.
fn read_generality(edit reader: Reader, opening: Opening) -> Remark {
  if opening.frequency is (:not | :never | :always) or reader.has_begun(:whenever) {
    fail reader.stuck(:particular)
  }

  qualifiers = reader.qualifiers()
  var deed = opening.done_to(reader.sort())
  if opening.allows_late_habit() and reader.eat(:often) {
    deed.frequency = :often
  } else {
    deed.extent = read_extent(edit reader, deed)
  }

  if reader.sees(:always) or reader.sees_comparison() or reader.sees(:whenever) {
    fail reader.stuck(:general_stop)
  }

  :generality(deed, qualifiers)
}

fn read_frequency(edit reader: Reader, subject: Subject, tense: Tense) -> Frequency {
  if tense == :ability { return :not }
  if subject.is_nobody or reader.eat(:never) { return :never }
  if reader.eat(:not) { :not } else { read_habit(edit reader) }
}

fn read_habit(edit reader: Reader) -> Frequency {
  if reader.eat(:often) { :often } else if reader.eat(:always) { :always } else { :unstated }
}

// A deed has one extent at most, so one that had DEARLY before its verb keeps that.
fn read_extent(edit reader: Reader, deed: Deed) -> Extent {
  if deed.extent != :unstated { return deed.extent }
  if deed.tense == :ability and reader.eat(:enough) { return :enough }
  if deed.verb == :love and reader.eat(:dearly) { return :very_much }
  if (deed.verb.is_feeling() or deed.verb == :thank) and reader.eat(:very) {
    reader.insist_on(:much, :much)
    return :very_much
  }

  :unstated
}

// Reads what may follow an object: an extent, and then a FOR or a comparison.
fn read_ending(edit reader: Reader, so_far: Deed) -> Remark {
  deed = Deed { ..so_far, extent: read_extent(edit reader, so_far) }
  if deed.verb == :thank {
    return :thanking(deed, if reader.eat(:for) { reader.object() } else { none })
  }

  is_comparable = deed.verb.is_feeling() and deed.extent == :unstated
  if not (is_comparable and reader.sees_comparison()) { return :deed(deed) }

  reader.begin(:comparison)
  is_strict = reader.sees(:more)
  particles: List<Particle> = if is_strict { [:more, :than] } else { [:as, :much, :as] }
  for particle in particles { reader.insist_on(particle, :comparison) }

  rival = read_rival(edit reader, [deed.who, deed.thing])
  if deed.is_rival_a_liker(rival) {
    reader.eat(if Subject { thing: rival }.person() == :third { :does } else { :do })
  }

  :preference(deed, Comparison { is_strict, rival })
}

// Nothing can be compared with itself, so the rival mustn't be one of the things `named` so far.
fn read_rival(edit reader: Reader, named: [Thing]) -> Thing {
  rival = if reader.eat(:i) { Thing.me } else { reader.object() }
  if named.has(rival) { fail Unreadable { at: reader.at - 1, cause: :need(:rival) } }
  rival
}

fn read_condition(edit reader: Reader) -> Deed? {
  if not reader.sees(:whenever) { return none }
  reader.begin(:whenever)
  reader.advance()
  reader.insist_on(:i, :use_of_gift)
  some(:verb(verb, form)) = reader.peek() else fail reader.stuck(:use_of_gift)
  if not can_follow_whenever(verb) { fail reader.stuck(:use_of_gift) }
  if verb.spelling(form) != verb.base { fail reader.stuck(:other_form) }
  reader.advance()

  refuse_unclear_such(reader, verb)
  thing = reader.object()
  if thing != reader.gift { fail Unreadable { at: reader.at - 1, cause: :need(:gift) } }
  Deed { who: :me, verb, thing }
}
