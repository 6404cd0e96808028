// How the aunt looks, and what she's saying, at each point in a reading.
import ../recital { Recital }
import ../replies { exclamation, last_word }
import ../rules/wording { as_prose }
import ./aunt { Mood }
import ../rules/review { Outcome }

// Her face follows the score so far, except for a moment after a line that made no sense to her.
pub fn mood_during(reading: Recital) -> Mood {
  latest = reading.heard.lines.last() else return :expectant
  outcome = reading.heard.outcome(reading.present.par)
  is_reacting = reading.words_spoken == 0 and not reading.is_over
  if is_reacting and outcome != :caught and latest.awards.is_empty() { return :puzzled }
  mood_after(outcome)
}

pub fn mood_after(outcome: Outcome) -> Mood {
  match outcome {
    :caught => :caught
    :hurt => :hurt
    :unmoved => :unmoved
    :pleased => :pleased
    :delighted => :delighted
    :overjoyed => :overjoyed
  }
}

pub fn speech_during(reading: Recital) -> Text {
  (heard, lines) = (reading.heard, reading.heard.lines)
  if reading.is_over { return last_word(heard.outcome(reading.present.par)) }
  if reading.words_spoken > 0 {
    return "“{as_prose(reading.note[lines.size][..reading.words_spoken])}…”"
  }

  latest = lines.last() else return "A note! Let me see…"
  exclamation(latest, heard.has_lie())
}
