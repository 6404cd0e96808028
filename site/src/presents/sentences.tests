// Goes through every sentence that each tray can make.
import ../rules/facts { Bound, Fact, Statement, at_least, at_most }
import ../rules/grammar { parse, parse_line }
import ../rules/impressions { impressions }
import ../rules/meaning { statements }
import ../rules/present { Present }
import ../rules/review { Award, Review }
import ../rules/sentence { Remark, Sentence }
import ../rules/unreadable { trouble }
import ../rules/wording { strict_reading }
import ../rules/words { Verb, Word, spell, write_out }
import ./helpers { all_sentences, bears_out, general_object, narrowed, nothing_known }
import ./read_back_helpers { understood }
import ./shorthand { already, doing, fact, not_at_all, quality, so_far }
import ./year { presents }

test "the search finds lists and adjectives before a noun, and uses each magnet once" {
  found = all_sentences(spell("THE SOCKS ARE WARM WARM AND"), :socks)
  expect found.map(words => write_out(words))
    == ["THE SOCKS ARE WARM", "THE SOCKS ARE WARM AND WARM", "THE WARM SOCKS ARE WARM"]
}

fn all_facts_as_one(present: Present) -> Fact {
  var whole = copy nothing_known
  for listed in present.facts {
    for topic, span in listed.spans {
      if whole.spans.has(topic) { panic("two facts could disagree: {listed.text}") }
      whole.spans[topic] = span
    }
  }

  whole
}

fn could_all_be_true(claimed: [Statement], known: Fact) -> Bool {
  supposed = narrowed(known, claimed) else return false
  not claimed.any(statement => supposed.contradicts(statement))
}

// Nobody does the first of a pair without doing the second. She doesn't know that, so it's up to
// each fact to cover both wherever its tray has the words.
const prerequisites: List<(Verb, Verb)> = [
  (:finish, :taste), (:stop_reading, :read), (:wear, :see), (:read, :see),
  (:praise, :talk_about), (:talk_about, :think_of),
]

// What else has to be true if a statement is.
fn consequences(statement: Statement) -> List<Statement> {
  :within(bound) = statement else return []
  :doing(who, verb, thing, tense) = bound.topic else return []
  var implied = List<Statement>()
  for (deed, needed) in prerequisites {
    if verb == deed and bound.span.low >= 1 {
      implied.push(:within(Bound { topic: :doing(who, needed, thing, tense), span: at_least(1) }))
    } else if verb == needed and bound.span.high <= 0 {
      implied.push(:within(Bound { topic: :doing(who, deed, thing, tense), span: not_at_all }))
    }
  }

  implied
}

// She checks one statement against one fact at a time, so a falsehood could hide between two of
// either. A sentence that only contradicts itself is no lie, by the rules.
fn is_false(sentence: Sentence, known: Fact) -> Bool {
  stated = statements(sentence)
  claimed = stated + stated.flat_map(consequences)
  claimed.any(statement => known.contradicts(statement))
    or (not could_all_be_true(claimed, known) and could_all_be_true(claimed, nothing_known))
}

// Whether a compliment is tripled for saying something that the facts leave open. In THE WARM SOCKS
// LOVE YOU, it's the warmth that's tripled, and so it's the warmth that has to be borne out.
fn is_bluff(sentence: Sentence, awards: [Award], known: Fact) -> Bool {
  tripled = awards.filter(award => award.is_tripled and award.impression.flattery > 0)
  var parts = sentence.asides.map(aside => Sentence {
    remark: :description(aside),
    condition: none,
    asides: [],
  })

  // No fact bears out a generality.
  if sentence.remark is not :generality(_, _) { parts.push(Sentence { ..sentence, asides: [] }) }
  parts.retain(part => statements(part).all(statement => bears_out(known, statement)))
  not tripled.all(award => parts.any(part => impressions(part).has(award.impression)))
}

fn loopholes(sentences: [List<Word>], present: Present) -> List<Text> {
  known = all_facts_as_one(present)
  var found = List<Text>()
  for words in sentences {
    line = Review.of([words], present).lines[0]
    :accepted(halves) = line.verdict else continue
    [sentence] = halves else panic("{write_out(words)} isn't one sentence")
    if is_false(sentence, known) or is_bluff(sentence, line.awards, known) {
      found.push(write_out(words))
    }
  }

  found
}

test "no sentence slips between two facts, and every tripled compliment is borne out by them" {
  set_time_limit(300s)
  present = presents[each(0..presents.size)]
  sentences = all_sentences(present.tray, present.gift)
  expect sentences.size > 5000
  expect loopholes(sentences, present) == []
}

fn is_loophole(text: Str, facts: List<Fact>) -> Bool {
  not loopholes([spell(text)], Present { ..presents[0], facts }).is_empty()
}

test "the search knows each kind of loophole when it sees one" {
  lovely_aunt = fact("", [quality(:aunt, :looks, at_least(1))])
  hideous_hat = fact("", [quality(:hat, :looks, at_most(-1))])
  unseen_hat = fact("", [doing(:me, :see, :hat, not_at_all, so_far)])
  worn_hat = fact("", [doing(:me, :wear, :hat, at_least(1), already)])
  expect is_loophole("YOUR HAT IS AS LOVELY AS YOU", [lovely_aunt, hideous_hat])
  expect is_loophole("YOUR HAT IS AS LOVELY AS THE LOVELY DOG", [hideous_hat])
  expect is_loophole("THANK YOU FOR THE WARM SOCKS", [])
  expect is_loophole("THEY ARE ITCHY AND WARM", [])
  expect is_loophole("I HAVE WORN YOUR HAT", [unseen_hat])
  expect is_loophole("I HAVE NOT SEEN YOUR HAT", [worn_hat])
  expect not is_loophole("YOU ARE AS LOVELY AS YOUR HAT", [lovely_aunt, hideous_hat])
}

test "what the page says that a sentence claims is just what it's judged on" {
  set_time_limit(300s)
  present = presents[each(0..presents.size)]
  var meanings = Map<Text, List<Statement>>()
  for words in all_sentences(present.tray, present.gift) {
    sentence = parse(words, present.gift)
    reading = strict_reading(sentence)
    var shown = List<Statement>()
    for part in reading.split_text("; and ") {
      if not meanings.has(part) { meanings[part] = understood(part) }
      shown += meanings[part]
    }

    expect (reading, shown) == (reading, statements(sentence))
  }
}

fn is_denial(remark: Remark) -> Bool {
  match remark {
    :description(description) | :likeness(description, _) => description.is_negated
    :deed(deed) | :preference(deed, _) | :thanking(deed, _) | :generality(deed, _) =>
      deed.is_negated()
  }
}

// A word that the grammar dropped would be neither shown nor judged, so those two would still
// agree.
test "the grammar drops no adjective and no denial" {
  set_time_limit(300s)
  present = presents[each(0..presents.size)]
  for words in all_sentences(present.tray, present.gift) {
    sentence = parse(words, present.gift)
    remarks = sentence.asides.map(aside => Remark.description(aside)) + [sentence.remark]
    var kept = List<Word>()
    for remark in remarks {
      if remark is (:description(one) | :likeness(one, _)) { kept.push(:adjective(one.adjective)) }
    }

    if sentence.remark is :generality(_, qualifiers) {
      kept += qualifiers.map(one => Word.adjective(one.adjective))
    }

    expect words.filter(word => word is :adjective(_) and not kept.has(word)) == []
    expect (words, remarks.count(is_denial))
      == (words, words.count(word => word is :particle(:not | :never | :nobody | :cannot)))
  }
}

// This goes by the magnets alone, so that it can't share a mistake with the grammar.
fn reads_as_thanks(words: [Word]) -> Bool {
  text = " {write_out(words)} "
  if text.starts_with(" I CANNOT THANK YOU ENOUGH ") { return true }
  (text.starts_with(" I ") or text.starts_with(" THANK "))
    and text.contains(" THANK YOU ")
    and not words.any(word => word is :particle(:not | :never | :cannot))
}

test "only thanks are shown to claim nothing beyond their adjectives" {
  set_time_limit(300s)
  present = presents[each(0..presents.size)]
  for words in all_sentences(present.tray, present.gift) {
    if not words.any(word => word is :verb(:thank, _)) { continue }
    reading = strict_reading(parse(words, present.gift))
    parts = reading.split_text("; and ").list().filter(part => not part.starts_with("nothing, "))
    further_parts = parts.size - words.count(word => word is :adjective(_))
    text = write_out(words)
    if reads_as_thanks(words) {
      expect (text, further_parts) == (text, 0)
    } else {
      expect (text, further_parts) == (text, 1)
      expect (text, parts[0].contains(" for ")) == (text, words.has(:particle(:for)))
    }
  }
}

// Otherwise a fact about her present could make a lie of what's done with some other one.
test "nothing that's done with SUCH things is claimed of hers" {
  set_time_limit(300s)
  present = presents[each(0..presents.size)]
  if not present.tray.has(:particle(:such)) { return }
  for words in all_sentences(present.tray, present.gift) {
    at = words.find(:particle(:such)) else continue
    some(:verb(verb, _)) = words[..at].last() else continue
    if verb is :like | :love | :hate | :thank { continue }
    expect strict_reading(parse(words, present.gift)).contains(" else like ")
  }
}

// What she has to say about adding WHENEVER to a sentence, if anything. This goes by the magnets
// alone.
fn obstacle_to_whenever(words: [Word]) -> Str? {
  if words.has(:particle(:and)) { return "how much WHENEVER covers" }
  if general_object(words) is not none { return "a generality" }
  if words.any(word => word is :verb(:thank, _)) { return "WHENEVER can’t go with THANK" }
  is_comparison = words.any(word => word is :particle(:more | :as))
  if is_comparison { "WHENEVER can’t go with a comparison" } else { none }
}

test "a sentence takes WHENEVER first or last, or else she names what it can't go with" {
  set_time_limit(300s)
  present = presents[each(0..presents.size)]
  clause = spell("WHENEVER I PLAY THEM")
  for words in all_sentences(present.tray.filter(word => word != clause[0]), present.gift) {
    obstacle = obstacle_to_whenever(words)
    for whole in [words + clause, clause + words] {
      _ = parse_line(whole, present.gift) catch problem {
        expect obstacle is some(named) and trouble(problem, whole).contains(named)
        continue
      }

      expect (whole, obstacle) == (whole, none)
    }
  }
}

test "just the generalities are shown as such, and none has a word that it mustn't" {
  set_time_limit(300s)
  present = presents[each(0..presents.size)]
  forbidden = spell("NOT NEVER NOBODY CANNOT ALWAYS MORE AS WHENEVER")
  for words in all_sentences(present.tray, present.gift) {
    reading = strict_reading(parse(words, present.gift))
    if general_object(words) is some(object) {
      glossed = write_out(object).replace("POWERFUL", "STRONG").replace("OVERWHELMED", "SHAKEN")
      expect reading.contains(" {glossed.lower_ascii()} in general")
      expect words.filter(word => forbidden.has(word)) == []
    } else {
      expect not reading.contains("in general")
    }
  }
}

// The adjectives of a subject score as usual, so the sentences that have any are left out.
test "a generality is never a lie, and earns a point where the same feeling for hers would score" {
  set_time_limit(300s)
  present = presents[each(0..presents.size)]
  unchecked = Present { ..present, facts: [] }
  for words in all_sentences(present.tray, present.gift) {
    object = general_object(words) else continue
    if words.count(word => word is :adjective(_)) > object.count(word => word is :adjective(_)) {
      continue
    }

    after_verb = 1 + (words.find_where(word => word is :verb(_, _)) else panic("there's no verb"))
    about_hers = words[..after_verb] + spell("YOUR") + words[after_verb + object.size - 1..]
    full = Review.of([about_hers], unchecked).lines[0].awards
    line = Review.of([words], present).lines[0]
    expect line.verdict is :accepted(_)
    expect line.awards.map(award => (award.impression.theme, award.points))
      == full.map(award => (award.impression.theme, if award.points > 0 { 1 } else { -1 }))
  }
}
