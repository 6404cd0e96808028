// Why a line can't be read, and how she puts that.
import ./words { Word }

// `at` is the position of the first word that doesn't fit, or the line's size if it ended too soon.
pub data Unreadable { at: Size, cause: Cause }

pub type Cause = need(Need) | limit(Limit)

// What she expects at the place where she gave up. Each `text` follows "she expects".
pub table Need | text: Str {
  subject      | "someone or something, such as I or THE"
  object       | "someone or something"
  noun         | "the name of a thing"
  sort         | "a noun that needs no THE, such as SOCKS or CAKE"
  particular   | "THE or YOUR, since a generality takes no denial, ALWAYS or WHENEVER"
  her_thing    | "something of hers"
  gift         | "the name of the present"
  adjective    | "a describing word"
  verb         | "a verb"
  feeling      | "a verb of feeling"
  love         | "LOVE"
  other_form   | "a different form of the verb"
  comparison   | "the rest of the comparison"
  rival        | "something else to compare with"
  much         | "MUCH"
  use_of_gift  | "a way that you use the present"
  full_stop    | "the end of the sentence"
  general_stop | "no ALWAYS, comparison or WHENEVER, since this is a generality"
  sentence     | "another sentence"
  continuation | "a describing word or another sentence"
}

// Words that she won't take together. Each `reason` is all that she says.
pub table Limit            | reason: Str {
  whenever_with_and        | "She can’t tell how much WHENEVER covers. A line can have AND or WHENEVER, but not both."
  whenever_with_thank      | "WHENEVER can’t go with THANK."
  whenever_with_comparison | "WHENEVER can’t go with a comparison."
  unclear_such             | "She can’t tell whether SUCH means hers. Only LIKE, LOVE, HATE, THANK or a past tense can take it."
}

// What the player is told, such as "After VERY, she expects a describing word."
pub fn trouble(problem: Unreadable, words: [Word]) -> Text {
  match problem.cause {
    :limit(limit) => limit.reason
    :need(need) if problem.at == 0 => "To begin with, she expects {need.text}."
    :need(need) => "After {words[problem.at - 1].text()}, she expects {need.text}."
  }
}
