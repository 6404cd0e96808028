// How the aunt looks, and what she says for herself, at each point in a reading.
import ../recital { Recital }
import ../rules/review { Line, Outcome }
import ../rules/wording { as_prose }
import ./aunt { Mood }

// Her face follows the score so far, except for a moment after a line that made no sense to her.
pub fn mood_during(reading: Recital) -> Mood {
  latest = reading.heard.lines.last() else return :expectant
  outcome = reading.heard.outcome(reading.present.par)
  is_reacting = reading.words_spoken == 0 and not reading.is_over
  if is_reacting and outcome != :caught and latest.awards.is_empty() { return :puzzled }

  match outcome {
    :caught => :caught
    :hurt => :hurt
    :unmoved => :unmoved
    :pleased => :pleased
    :delighted => :delighted
    :overjoyed => :overjoyed
  }
}

pub fn speech_during(reading: Recital) -> Text {
  (heard, lines) = (reading.heard, reading.heard.lines)
  if reading.is_over { return last_word(heard.outcome(reading.present.par)) }
  if reading.words_spoken > 0 {
    return "“{as_prose(reading.note[lines.size][..reading.words_spoken])}…”"
  }

  latest = lines.last() else return "A note! Let me see…"
  exclamation(latest, heard.has_lie())
}

fn exclamation(line: Line, is_cross: Bool) -> Text {
  if line.verdict is :lie(_, _) { return "That is a fib!" }
  if line.verdict is :returned(_) { return "I can’t make that out, dear." }
  if is_cross { return "Hmph." }
  if line.awards.is_empty() { return "What an odd thing to say." }

  match line.points() {
    0 => "Hm. Go on."
    1..=2 => "How nice."
    3..=5 => "Oh, you are sweet."
    6..=8 => "I knew it!"
    points if points > 8 => "Oh! Do you really think so?"
    else => "Oh. I see."
  }
}

table last_word(outcome: Outcome) -> Str {
  :caught    => "I have sent people to prison for less."
  :hurt      => "Well. At least you’re honest."
  :unmoved   => "Is there nothing on the back?"
  :pleased   => "Somebody brought you up properly."
  :delighted => "This is going on the mantelpiece!"
  :overjoyed => "Fetch my solicitor. You’re back in the will!"
}
