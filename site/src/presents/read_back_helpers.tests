// Reads the page's "This claims: …" as a player would, and turns it back into statements. It calls
// nothing in the grammar, `meaning` or `wording`, so that it can't share a mistake with them. The
// test that uses it is in sentences.tests.
import ../rules/facts { Bound, Span, Statement, Tense, Topic }
import ../rules/words { Adjective, Form, Thing, Verb }

const everybody: List<Thing> = [:me, :aunt, :everyone, :dog, :moths, :vicar]
const levels: List<Int> = [-4, -3, -2, -1, 0, 1, 2, 3, 4]

// Takes one part of a reading, of those that "; and" joins.
pub fn understood(part: Str) -> List<Statement> {
  if part.starts_with("nothing, ") or part.contains(" in general") { return [] }
  choices = part.strip_prefix("either ") else return understood_plainly(part)
  (first, some(second)) = choices.cut_text(", or ") else panic("no second choice in {part}")
  [:within(escape)] = understood_plainly(first) else panic("an odd first choice in {part}")
  understood_plainly(second).map(statement => {
    :within(bound) = statement else panic("an odd second choice in {part}")
    Statement.either(escape, bound)
  })
}

fn understood_plainly(part: Str) -> List<Statement> {
  if part.strip_prefix("nobody ") is some(rest) {
    return everybody.map(who => said_of(who, " {rest} ", is_denied: true))
  }

  subject = Thing.all.first_where(thing => part.starts_with("{thing.label} "))
    else panic("no subject in {part}")
  rest = "{part[subject.label.size..]} "
  is_denied = rest.contains(" not ") or rest.contains(" never ") or rest.contains(" can’t ")
  if subject != :everyone { return [said_of(subject, rest, is_denied: is_denied)] }
  others = everybody.filter(who => not rest.contains(" than {who.label} "))
  others.map(who => said_of(who, rest, is_denied: is_denied))
}

fn said_of(who: Thing, rest: Str, is_denied: Bool = false) -> Statement {
  (start, rival) = rest.cut_text("than ")
  (topic, level) = measure(who, start)
  if rival is some(named) {
    other = rival_topic(topic, " {named}")
    (further, nearer) = if level > 0 { (topic, other) } else { (other, topic) }
    if start.contains(" no more ") { return :not_below(nearer, further) }
    if start.contains(" no less ") { return :not_below(further, nearer) }
    return if start.contains(" more ") { :above(further, nearer) } else { :above(nearer, further) }
  }

  allowed = levels.filter(at => (if level > 0 { at >= level } else { at <= level }) != is_denied)
  :within(Bound { topic, span: Span { low: allowed[0], high: allowed[allowed.size - 1] } })
}

// The topic that some words are about, and the level that they name.
fn measure(who: Thing, words: Str) -> (Topic, Int) {
  if words.starts_with(" is ") or words.starts_with(" are ") {
    plain = words
      .replace("hard to ignore", "striking")
      .replace("strong", "powerful")
      .replace("shaken", "overwhelmed")
    adjective = Adjective.all.first_where(one => plain.ends_with(" {one.name} "))
      else panic("no adjective in {words}")
    degree = if words.contains(" very ") { 3 } else if words.contains(" quite ") { 2 } else { 1 }
    return (:quality(who, adjective.quality), degree * adjective.sign)
  }

  if words.cut_text(" for ") is (thanking, some(reason)) {
    (:doing(_, :thank, thanked, when), how_often) =
      measure(who, "{thanking} ") else panic("only thanks are for something, and not {words}")
    return (:thanking_for(who, thanked, thing_in(" {reason}"), when), how_often)
  }

  (verb, thing, tense) = (verb_in(words), thing_in(words), tense_of(words))
  if verb.liking == 0 {
    is_utmost = words.contains(" always ") or words.contains(" fully,")
    is_plenty = words.contains(" often ") or words.contains(" very much ")
    level = if is_utmost { 3 } else if is_plenty { 2 } else { 1 }
    return (:doing(who, verb, thing, tense), level)
  }

  extra = if words.contains(" fully,") { 2 } else if words.contains(" very much ") { 1 } else { 0 }
  level = verb.liking + (if verb.liking > 0 { extra } else { -extra })
  (:liking(who, thing, tense), level.clamp(-3, 3))
}

// "Than the dog does" names another liker, and "than the dog" another thing that's liked.
fn rival_topic(topic: Topic, words: Str) -> Topic {
  rival = thing_in(words)
  is_liker = words.ends_with(" do ") or words.ends_with(" does ")
  match topic {
    :quality(_, quality) => :quality(rival, quality)
    :liking(_, thing, tense) if is_liker => :liking(rival, thing, tense)
    :liking(who, _, tense) => :liking(who, rival, tense)
    :doing(_, _, _, _) | :thanking_for(_, _, _, _) => panic("a deed is compared with {words}")
  }
}

fn thing_in(words: Str) -> Thing {
  Thing.all.first_where(thing => words.contains(" {thing.label} "))
    else panic("no thing in {words}")
}

fn verb_in(words: Str) -> Verb {
  rest = words.replace(" else like ", " ")
  Verb.all.first_where(verb => Form.all.any(form => rest.contains(" {verb.spelling(form)} ")))
    else panic("no verb in {words}")
}

fn tense_of(words: Str) -> Tense {
  if words.contains(" else like ") { return :precedent }
  if words.starts_with(" have ") or words.starts_with(" has ") { return :perfect }
  if words.starts_with(" will ") { return :future }
  if words.starts_with(" can") { :ability } else { :present }
}
