// What the aunt says for herself, after each line and at the end.
import ./rules/review { Line, Outcome }

pub fn exclamation(line: Line, is_cross: Bool) -> Text {
  if line.verdict is :lie(_, _) { return "That is a fib!" }
  if line.verdict is :returned(_) { return "I can’t make that out, dear." }
  if is_cross { return "Hmph." }
  if line.awards.is_empty() { return "What an odd thing to say." }

  match line.points() {
    0 => "Hm. Go on."
    1..=2 => "How nice."
    3..=5 => "Oh, you are sweet."
    6..=8 => "I knew it!"
    points if points > 8 => "Oh! Do you really think so?"
    else => "Oh. I see."
  }
}

pub table last_word(outcome: Outcome) -> Str {
  :caught    => "I have sent people to prison for less."
  :hurt      => "Well. At least you’re honest."
  :unmoved   => "Is there nothing on the back?"
  :pleased   => "Somebody brought you up properly."
  :delighted => "This is going on the mantelpiece!"
  :overjoyed => "Fetch my solicitor. You’re back in the will!"
}
