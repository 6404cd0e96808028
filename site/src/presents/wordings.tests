// Two wordings of a sentence have to be read as the very same Sentence, since its claim, verdict,
// fact and score all come from that. The rewording here goes by the magnets alone, so that it can't
// share a mistake with the grammar.
import ../rules/grammar { parse }
import ../rules/sentence { Sentence }
import ../rules/words { Thing, Word, spell, write_out }
import ./helpers { all_sentences }
import ./year { presents }

fn without(words: [Word], at: Int) -> List<Word> { words[..at] + words[at + 1..] }

fn inserted(words: [Word], at: Int, word: Word) -> List<Word> { words[..at] + [word] + words[at..] }

fn ends_subject(word: Word) -> Bool {
  word is :noun(_) | :particle(:i | :you | :it | :they | :everyone | :nobody)
}

fn has_past_tense(words: [Word]) -> Bool {
  words.any(word => word is :verb(verb, :participle) and verb is not (:see | :wear | :forget))
}

fn with_have(words: [Word], gift: Thing) -> List<Word>? {
  if not has_past_tense(words) or words.any(word => word is :particle(:have | :has)) { return none }
  at = try words.find_where(ends_subject)
  is_plural = match words[at] {
    :noun(thing) => thing.is_plural
    :particle(:it | :they) => gift.is_plural
    word => word is :particle(:i | :you)
  }

  inserted(words, at + 1, :particle(if is_plural { :have } else { :has }))
}

fn without_have(words: [Word]) -> List<Word>? {
  if not has_past_tense(words) or words.has(:particle(:not)) { return none }
  without(words, try words.find_where(word => word is :particle(:have | :has)))
}

// The positions of the first verb, and of the word after its object.
fn verb_and_object(words: [Word]) -> (Int, Int)? {
  verb = try words.find_where(word => word is :verb(_, _))
  rest = try words[verb..].find_where(word => word is :noun(_) | :particle(:you | :it | :them))
  (verb, verb + rest + 1)
}

fn ends_clause(words: [Word], at: Int) -> Bool {
  words.get(at) is none | some(:particle(:whenever))
}

fn with_whenever_last(words: [Word]) -> List<Word>? {
  if words[0] is not :particle(:whenever) { return none }
  (_, end) = try verb_and_object(words)
  words[end..] + words[..end]
}

fn with_whenever_first(words: [Word]) -> List<Word>? {
  at = try words.find(:particle(:whenever))
  words[at..] + words[..at]
}

fn with_habit_first(words: [Word]) -> List<Word>? {
  (verb, end) = try verb_and_object(words)
  habit = try words.get(end)
  if habit is not :particle(:often | :always) or not ends_clause(words, end + 1) { return none }
  inserted(without(words, end), words[..verb].find(:particle(:dearly)) else verb, habit)
}

fn with_habit_last(words: [Word]) -> List<Word>? {
  (verb, end) = try verb_and_object(words)
  at = try words[..verb].find_where(word => word is :particle(:often | :always))
  if ends_clause(words, end) { without(inserted(words, end, words[at]), at) } else { none }
}

fn with_dearly_last(words: [Word]) -> List<Word>? {
  (verb, end) = try verb_and_object(words)
  if words[..verb].last() is not some(:particle(:dearly)) { return none }
  without(inserted(words, end, :particle(:dearly)), verb - 1)
}

fn with_dearly_first(words: [Word]) -> List<Word>? {
  (verb, end) = try verb_and_object(words)
  if words.get(end) is not some(:particle(:dearly)) { return none }
  inserted(without(words, end), verb, :particle(:dearly))
}

pub fn usual_wording(words: [Word], gift: Thing) -> List<Word> {
  var usual = with_whenever_last(words) else words.list()
  usual = with_habit_first(usual) else usual
  usual = with_dearly_last(usual) else usual
  with_have(usual, gift) else usual
}

// Each of these is one step from the sentence. Putting WHENEVER first is always the last step.
fn other_wordings(words: [Word]) -> List<List<Word>> {
  if words[0] is :particle(:whenever) { return [] }
  [
    without_have(words),
    with_habit_last(words),
    with_dearly_first(words),
    with_whenever_first(words),
  ].filter_map(other => other)
}

fn reading(words: [Word], gift: Thing) -> Sentence? {
  parse(words, gift) catch _ { none }
}

// These bring together words that no present's tray does.
const deeds_tray = spell("I I YOU THEM THEM NOBODY MOTHS THE HAVE HAS WILL CANNOT NOT NEVER")
  + spell("LOVE LOVES LOVED THANK THANKED WEAR OFTEN ALWAYS QUITE DEARLY VERY MUCH FOR WHENEVER")

const descriptions_tray = spell("I I THEY THEM NOBODY SOCKS SOCKS MOTHS THE THE AM IS ARE")
  + spell("WEAR WARM SOFT NOT AND MORE THAN AS AS WHENEVER")

const trays: List<(List<Word>, Thing)> = presents.map(present => (present.tray, present.gift))
  + [(deeds_tray, Thing.socks), (descriptions_tray, Thing.socks)]

test "another wording is read exactly when the usual one is, and as the same sentence" {
  set_time_limit(300s)
  (tray, gift) = trays[each(0..trays.size)]
  for words in all_sentences(tray, gift) {
    sentence = reading(words, gift)
    wordings = other_wordings(words) + [usual_wording(words, gift)]
    differing = wordings.filter(other => reading(other, gift) != sentence)
    expect differing.map(other => "{write_out(words)}, {write_out(other)}") == []
  }
}
