import ../rules/board { Board }
import ../rules/facts { Fact, Span, Statement }
import ../rules/grammar { parse }
import ../rules/present { Present }
import ../rules/review { Review }
import ../rules/verdict { Verdict }
import ../rules/words { Thing, Word, spell }

// Lays a note out in the present's own magnets, and has her read it.
pub fn posted(present: Present, lines: [Str]) -> Review {
  board = Board.spelling(lines.map(line => spell(line)), present.tray)
    else panic("{present.name} lacks a magnet")
  Review.of(board.note(), present)
}

// The number that the page gives to the fact that a lie contradicts, which counts from 1.
pub fn fact_number(verdict: Verdict) -> Int? {
  if verdict is :lie(_, at) { at + 1 } else { none }
}

pub fn fact_against(present: Present, text: Str) -> Int? {
  fact_number(posted(present, [text]).lines[0].verdict)
}

pub const nothing_known = Fact { text: "", spans: Map() }

// Whether a statement has to be true, given what's known.
pub fn bears_out(known: Fact, statement: Statement) -> Bool {
  match statement {
    :within(bound) => bound.span.low <= known.span(bound.topic).low
      and known.span(bound.topic).high <= bound.span.high
    :either(one, other) => bears_out(known, :within(one)) or bears_out(known, :within(other))
    :above(higher, lower) => known.span(higher).low > known.span(lower).high
    :not_below(higher, lower) => known.span(higher).low >= known.span(lower).high
  }
}

// Adds to what's known each statement that's about just one topic. This is none if they clash.
pub fn narrowed(known: Fact, claimed: [Statement]) -> Fact? {
  var whole = copy known
  for statement in claimed {
    :within(bound) = statement else continue
    so_far = whole.span(bound.topic)
    (low, high) = (max(so_far.low, bound.span.low), min(so_far.high, bound.span.high))
    if low > high { return none }
    whole.spans[bound.topic] = Span { low, high }
  }

  whole
}

// The words of a generality's object, such as VERY WARM SOCKS. This goes by the magnets alone.
pub fn general_object(words: [Word]) -> List<Word>? {
  verb = try words.find_where(word => word is :verb(:like | :love | :hate, _))
  rest = words[verb + 1..]
  noun = try rest.find_where(word => word is not (:adjective(_) | :particle(:quite | :very)))
  is_sort = rest[noun] is :noun(:socks | :cake | :perfume | :poems | :bagpipes | :singing)
  if is_sort { rest[..noun + 1].list() } else { none }
}

pub fn all_sentences(tray: [Word], gift: Thing) -> List<List<Word>> {
  var found = List<List<Word>>(), words = List<Word>()
  add_sentences(edit found, edit words, tray, gift)
  found
}

// Adds every readable sentence that starts with `words`, and goes on with some of the `spare` ones.
fn add_sentences(edit found: List<List<Word>>, edit words: List<Word>, spare: [Word], gift: Thing) {
  {
    _ = parse(words, gift)
    found.push(words)
  } catch problem {
    if problem.at < words.size { return }
  }

  for at, word in spare {
    if spare[..at].has(word) { continue }
    words.push(word)
    add_sentences(edit found, edit words, spare[..at] + spare[at + 1..], gift)
    _ = words.pop()
  }
}
