expect spell("I LOVE SOCKS") == [:particle(:i), :verb(:love, :base), :noun(:socks)]
expect spell("").is_empty()

test "a verb of two words is one magnet" {
  words = spell("I THINK_OF YOU")
  expect words.size == 3
  expect write_out(words) == "I THINK OF YOU"
}

test "two words are only spelled alike if they're forms of one verb" {
  for word in all_words() {
    [found] = spell(word.text().replace(" ", "_")) else panic("not one word")
    match (word, found) {
      (:verb(verb, _), :verb(other, _)) => expect verb == other
      else => expect found == word
    }
  }
}
