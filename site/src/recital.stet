// The reading of a note that has been posted, a word at a time.
import ./replies { exclamation, last_word }
import ./rules/present { Present }
import ./rules/review { Review }
import ./rules/wording { as_prose }
import ./rules/words { Word }
import ./voice { Speaker, finish_speaking, speak }

const settling_time = 900ms
const word_time = 330ms
const reaction_time = 1700ms

// `heard` has the lines that she has finished, and `words_spoken` is how far she is into the next.
pub data Recital {
  present: Present,
  note: List<List<Word>>,
  heard: Review = Review(),
  words_spoken: Size = 0,
  is_over: Bool = false,
}

pub var current: Recital? = none

pub action begin(note: List<List<Word>>, answered: Present) {
  restart if running

  @current = Recital { present: answered, note }
  await sleep(settling_time)
  for line in note {
    speak(as_prose(line))
    for _ in line {
      if edit @current is some(recital) { recital.words_spoken += 1 }
      await sleep(word_time)
    }

    await finish_speaking()
    finish_line(line)
    await sleep(reaction_time)
    await finish_speaking()
  }

  conclude()
}

fn finish_line(line: [Word]) {
  some(recital) = edit @current else return
  recital.heard.hear(line, recital.present)
  recital.words_spoken = 0
  if recital.heard.lines.last() is some(latest) {
    speak(exclamation(latest, recital.heard.has_lie()))
  }
}

fn conclude() {
  some(recital) = edit @current else return
  recital.heard = Review.of(recital.note, recital.present)
  recital.words_spoken = 0
  recital.is_over = true
  speak(last_word(recital.heard.outcome(recital.present.par)))
}

pub fn skip_to_end() {
  begin.stop()
  Speaker.hush()
  conclude()
}

pub fn close() {
  begin.stop()
  Speaker.hush()
  @current = none
}
