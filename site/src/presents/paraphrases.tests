// Two wordings of a sentence have to be read as the very same Sentence, since its claim, verdict,
// fact and score all come from that. The rewording here goes by the magnets alone, so that it can't
// share a mistake with the grammar.
import ../rules/grammar { parse }
import ../rules/sentence { Sentence }
import ../rules/words { Thing, Word, spell, write_out }
import ./helpers { all_sentences }
import ./year { presents }

fn without(words: [Word], at: Int) -> List<Word> { words[..at] + words[at + 1..] }

fn inserted(words: [Word], at: Int, word: Word) -> List<Word> { words[..at] + [word] + words[at..] }

fn ends_subject(word: Word) -> Bool {
  word is :noun(_) | :particle(:i | :you | :it | :they | :everyone | :nobody)
}

fn has_past_tense(words: [Word]) -> Bool {
  words.any(word => word is :verb(verb, :participle) and verb is not (:see | :wear | :forget))
}

fn with_have(words: [Word], gift: Thing) -> List<Word>? {
  if not has_past_tense(words) or words.any(word => word is :particle(:have | :has)) { return none }
  at = try words.find_where(ends_subject)
  is_plural = match words[at] {
    :noun(thing) => thing.is_plural
    :particle(:it | :they) => gift.is_plural
    word => word is :particle(:i | :you)
  }

  inserted(words, at + 1, :particle(if is_plural { :have } else { :has }))
}

fn without_have(words: [Word]) -> List<Word>? {
  if not has_past_tense(words) or words.has(:particle(:not)) { return none }
  without(words, try words.find_where(word => word is :particle(:have | :has)))
}

// The positions of the first verb, and of the word after its object.
fn verb_and_object(words: [Word]) -> (Int, Int)? {
  verb = try words.find_where(word => word is :verb(_, _))
  rest = try words[verb..].find_where(word => word is :noun(_) | :particle(:you | :it | :them))
  (verb, verb + rest + 1)
}

fn ends_clause(words: [Word], at: Int) -> Bool {
  words.get(at) is none | some(:particle(:whenever))
}

fn with_whenever_last(words: [Word]) -> List<Word>? {
  if words[0] is not :particle(:whenever) { return none }
  (_, end) = try verb_and_object(words)
  words[end..] + words[..end]
}

fn with_whenever_first(words: [Word]) -> List<Word>? {
  at = try words.find(:particle(:whenever))
  words[at..] + words[..at]
}

fn with_habit_first(words: [Word]) -> List<Word>? {
  (verb, end) = try verb_and_object(words)
  habit = try words.get(end)
  if habit is not :particle(:often | :always) or not ends_clause(words, end + 1) { return none }
  inserted(without(words, end), words[..verb].find(:particle(:dearly)) else verb, habit)
}

fn with_habit_last(words: [Word]) -> List<Word>? {
  (verb, end) = try verb_and_object(words)
  at = try words[..verb].find_where(word => word is :particle(:often | :always))
  if ends_clause(words, end) { without(inserted(words, end, words[at]), at) } else { none }
}

fn with_dearly_last(words: [Word]) -> List<Word>? {
  (verb, end) = try verb_and_object(words)
  if words[..verb].last() is not some(:particle(:dearly)) { return none }
  without(inserted(words, end, :particle(:dearly)), verb - 1)
}

fn with_dearly_first(words: [Word]) -> List<Word>? {
  (verb, end) = try verb_and_object(words)
  if words.get(end) is not some(:particle(:dearly)) { return none }
  inserted(without(words, end), verb, :particle(:dearly))
}

fn is_description(words: [Word]) -> Bool { words.any(word => word is :particle(:am | :is | :are)) }

fn without_am(words: [Word]) -> List<Word>? {
  if words is [.., :particle(:i), :particle(:am)] { without(words, words.size - 1) } else { none }
}

fn with_am(words: [Word]) -> List<Word>? {
  if is_description(words) and words is [.., :particle(:i)] { words + spell("AM") } else { none }
}

fn with_the_moths(words: [Word]) -> List<Word>? {
  if words[0] is :noun(:moths) { spell("THE") + words } else { none }
}

fn with_just_moths(words: [Word]) -> List<Word>? {
  if words is [:particle(:the), :noun(:moths), ..] { without(words, 0) } else { none }
}

// The position of the word after the last adjective that's said of the subject.
fn description_end(words: [Word]) -> Int? {
  clause = words[..words.find(:particle(:whenever)) else words.size]
  if not is_description(clause) or clause.any(word => word is :particle(:more | :as)) {
    return none
  }

  (try clause.find_last_where(word => word is :adjective(_))) + 1
}

fn own_noun(words: [Word], gift: Thing) -> Word? {
  subject = try words.first_where(ends_subject)
  noun = if subject is :particle(:it | :they) { Word.noun(gift) } else { subject }
  if noun is :noun(:socks | :cake | :perfume | :poems | :bagpipes | :singing) { noun } else { none }
}

fn without_own_noun(words: [Word], gift: Thing) -> List<Word>? {
  end = try description_end(words)
  if words.get(end) == try own_noun(words, gift) { without(words, end) } else { none }
}

fn with_own_noun(words: [Word], gift: Thing) -> List<Word>? {
  end = try description_end(words)
  if ends_clause(words, end) { inserted(words, end, try own_noun(words, gift)) } else { none }
}

pub fn usual_wording(words: [Word], gift: Thing) -> List<Word> {
  var usual = with_whenever_last(words) else words.list()
  usual = with_habit_first(usual) else usual
  usual = with_dearly_last(usual) else usual
  usual = without_am(usual) else usual
  usual = with_the_moths(usual) else usual
  usual = without_own_noun(usual, gift) else usual
  with_have(usual, gift) else usual
}

// Each of these is one step from the sentence. Putting WHENEVER first is always the last step.
fn other_wordings(words: [Word], gift: Thing) -> List<List<Word>> {
  if words[0] is :particle(:whenever) { return [] }
  [
    without_have(words),
    with_habit_last(words),
    with_dearly_first(words),
    with_am(words),
    with_just_moths(words),
    with_own_noun(words, gift),
    with_whenever_first(words),
  ].filter_map(other => other)
}

fn reading(words: [Word], gift: Thing) -> Sentence? {
  parse(words, gift) catch _ { none }
}

// These bring together words that no present's tray does.
const deeds_tray = spell("I I YOU THEM THEM NOBODY MOTHS THE HAVE HAS WILL CANNOT NOT NEVER")
  + spell("LOVE LOVES LOVED THANK THANKED WEAR OFTEN ALWAYS QUITE DEARLY VERY MUCH FOR WHENEVER")

const descriptions_tray = spell("I I THEY THEM NOBODY SOCKS SOCKS MOTHS THE THE AM IS ARE")
  + spell("WEAR WARM SOFT NOT AND MORE THAN AS AS WHENEVER")

const trays: List<(List<Word>, Thing)> = presents.map(present => (present.tray, present.gift))
  + [(deeds_tray, Thing.socks), (descriptions_tray, Thing.socks)]

test "another wording is read exactly when the usual one is, and as the same sentence" {
  set_time_limit(300s)
  (tray, gift) = trays[each(0..trays.size)]
  for words in all_sentences(tray, gift) {
    sentence = reading(words, gift)
    wordings = other_wordings(words, gift) + [usual_wording(words, gift)]
    differing = wordings.filter(other => reading(other, gift) != sentence)
    expect differing.map(other => "{write_out(words)}, {write_out(other)}") == []
  }
}
