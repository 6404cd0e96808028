// Two wordings of a sentence have to be read as the very same Sentence, since its claim, verdict,
// fact and score all come from that. The rewording here goes by the magnets alone, so that it can't
// share a mistake with the grammar.
import ../rules/grammar { parse }
import ../rules/sentence { Sentence }
import ../rules/words { Thing, Word, write_out }
import ./helpers { all_sentences }
import ./year { presents }

fn without(words: [Word], at: Int) -> List<Word> { words[..at] + words[at + 1..] }

fn inserted(words: [Word], at: Int, word: Word) -> List<Word> { words[..at] + [word] + words[at..] }

fn ends_subject(word: Word) -> Bool {
  word is :noun(_) | :particle(:i | :you | :it | :they | :everyone | :nobody)
}

fn has_past_tense(words: [Word]) -> Bool {
  words.any(word => word is :verb(verb, :participle) and verb is not (:see | :wear | :forget))
}

fn with_have(words: [Word], gift: Thing) -> List<Word>? {
  if not has_past_tense(words) or words.any(word => word is :particle(:have | :has)) { return none }
  at = try words.find_where(ends_subject)
  is_plural = match words[at] {
    :noun(thing) => thing.is_plural
    :particle(:it | :they) => gift.is_plural
    word => word is :particle(:i | :you)
  }

  inserted(words, at + 1, :particle(if is_plural { :have } else { :has }))
}

fn without_have(words: [Word]) -> List<Word>? {
  if not has_past_tense(words) or words.has(:particle(:not)) { return none }
  without(words, try words.find_where(word => word is :particle(:have | :has)))
}

pub fn usual_wording(words: [Word], gift: Thing) -> List<Word> {
  var usual = words.list()
  usual = with_have(usual, gift) else usual
  usual
}

// Each of these is one step from the sentence.
fn other_wordings(words: [Word]) -> List<List<Word>> {
  [without_have(words)].filter_map(other => other)
}

fn reading(words: [Word], gift: Thing) -> Sentence? {
  parse(words, gift) catch _ { none }
}

const trays: List<(List<Word>, Thing)> = presents.map(present => (present.tray, present.gift))

test "another wording is read exactly when the usual one is, and as the same sentence" {
  set_time_limit(300s)
  (tray, gift) = trays[each(0..trays.size)]
  for words in all_sentences(tray, gift) {
    sentence = reading(words, gift)
    wordings = other_wordings(words) + [usual_wording(words, gift)]
    differing = wordings.filter(other => reading(other, gift) != sentence)
    expect differing.map(other => "{write_out(words)}, {write_out(other)}") == []
  }
}
