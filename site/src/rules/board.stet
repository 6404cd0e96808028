// Where each magnet is. A magnet is known by its position in the present's tray.
import ./words { Word }

part proofs/board

pub const line_count = 4

pub type LineIndex = Int where 0 <= it < line_count

pub data Placement { magnet: Size, line: LineIndex }

// The magnets on a line come in the order that they have in `placed`. The rest are in the tray.
pub type Board { pub readonly tray: List<Word>, pub readonly placed: List<Placement> = [] }
  // Only the tray's magnets are used, and each at most once.
  claim every placement in @placed { placement.magnet < @tray.size }
  claim every later in 0..@placed.size {
    every earlier in 0..later { @placed[earlier].magnet != @placed[later].magnet }
  }

pub fn Board.new(tray: [Word]) -> Board { Board { tray } }

pub fn Board.line_of(self, magnet: Size) -> LineIndex? {
  @placed.first_where(placement => placement.magnet == magnet)?.line
}

pub fn Board.magnets_on(self, line: LineIndex) -> List<Size> {
  @placed.filter(placement => placement.line == line).map(placement => placement.magnet)
}

pub fn Board.words_on(self, line: LineIndex) -> List<Word> {
  claim identical(result, @written_on(line))

  @magnets_on(line).map(magnet => @tray[magnet])
}

// The lines that have something on them, from the top down.
pub fn Board.note(self) -> List<List<Word>> {
  // The note has exactly the placed magnets' words, line by line and in order.
  claim result == @written().filter(words => not words.is_empty())

  // No word is in it more often than the tray has it.
  claim every word: Word {
    result.sum(words => words.count_of(word)) <= @tray.count_of(word)
  } by {
    no_word_is_overused(self, word)
  }

  lines = List.filled_by(line_count, line => @words_on(line))
  prove identical(lines, @written())
  lines.filter(words => not words.is_empty())
}

spec fn Board.written(self) -> List<List<Word>> {
  range_list(0, line_count).map(line => @written_on(line))
}

spec fn Board.written_on(self, line: Int) -> List<Word> {
  @placed.filter(placement => placement.line == line).map(placement => @tray[placement.magnet])
}

spec fn Board.times_used(self, word: Word) -> Int {
  @placed.count(placement => @tray[placement.magnet] == word)
}

spec fn Board.times_wanted(self, word: Word, cleared: [Size]) -> Int {
  @times_used(word) + cleared.count(magnet => @tray[magnet] == word)
}

// Moves a magnet from wherever it is to just before another, or else to the end of the line.
pub fn Board.place(edit self, magnet: Size, line: LineIndex, before: Size? = none) {
  require magnet < @tray.size
  claim @placed.has(Placement { magnet, line })
  claim every other in old @placed { other.magnet == magnet or @placed.has(other) }

  @put_back(magnet)
  at = @placed.find_where(placement => placement.magnet == before) else @placed.size
  @placed.insert(at, Placement { magnet, line })
}

pub fn Board.put_back(edit self, magnet: Size) {
  @placed.retain(placement => placement.magnet != magnet)
}

pub fn Board.clear_line(edit self, line: LineIndex) {
  @placed.retain(placement => placement.line != line)
}

// The words that the tray has run out of, once for each magnet that it lacks.
pub data Shortage { words: List<Word> }

// Puts the words of some cleared magnets back on a line, using only magnets that are in the tray.
pub fn Board.with_line_back(self, line: LineIndex, cleared: [Size]) -> Board {
  require every magnet in cleared { magnet < @tray.size }

  // The line gains exactly those words, in their order, and every other line keeps its magnets.
  claim if succeeds {
    result.tray == @tray
      and result.written_on(line) == @written_on(line) + cleared.map(magnet => @tray[magnet])
  }

  claim if succeeds {
    every other: LineIndex {
      other == line or result.magnets_on(other) == @magnets_on(other)
    }
  }

  // It's refused only if the tray has too few of some word left.
  claim if fails {
    any word: Word { @times_wanted(word, cleared) > @tray.count_of(word) }
  }

  var board = self, missing = List<Word>()
  for at, magnet in cleared {
    invariant if missing.is_empty() {
      board.written_on(line) == @written_on(line) + cleared[..at].map(done => @tray[done])
    }

    invariant every word: Word { board.times_used(word) <= @times_wanted(word, cleared[..at]) }
    invariant if missing.first() is some(word) {
      @times_wanted(word, cleared[..at]) > @tray.count_of(word)
    }

    if board.spare_like(magnet) is some(spare) {
      board.placed.push(Placement { magnet: spare, line })
    } else {
      missing.push(@tray[magnet])
    }
  }

  if not missing.is_empty() { fail Shortage { words: missing } }
  board
}

// The magnet itself if it's in the tray, or else another there that has its word.
fn Board.spare_like(self, magnet: Size) -> Size? {
  require magnet < @tray.size
  claim if result is some(spare) {
    spare < @tray.size and @tray[spare] == @tray[magnet] and @line_of(spare) is none
  }

  claim if result is none { @times_used(@tray[magnet]) >= @tray.count_of(@tray[magnet]) } by {
    if result is none { a_word_with_no_spare_is_used_up(self, @tray[magnet]) }
  }

  if @line_of(magnet) is none { magnet } else { @spare_magnet(@tray[magnet]) }
}

// Lays a note out in magnets, or returns none if the tray or the lines run out.
pub fn Board.spelling(note: [List<Word>], tray: [Word]) -> Board? {
  claim if result is some(spelled) { spelled.tray == tray }

  var board = Board(tray)
  for line, words in note {
    for word in words {
      board.place(try board.spare_magnet(word), try LineIndex.of(line))
    }
  }

  board
}

fn Board.spare_magnet(self, word: Word) -> Size? {
  for magnet, printed in @tray {
    if printed == word and @line_of(magnet) is none { return magnet }
  }

  none
}

// The magnets on each line, in a form that can be saved.
pub fn Board.layout(self) -> List<List<Int>> {
  List.filled_by(line_count, line => @magnets_on(line).map(magnet => Int(magnet)))
}

// A saved layout may have been edited by hand, so this leaves out whatever isn't a magnet or a
// line.
pub fn Board.restored(layout: [List<Int>], tray: [Word]) -> Board {
  claim result.tray == tray

  var board = Board(tray)
  for at, magnets in layout {
    line = LineIndex.of(at) else break
    for magnet in magnets {
      if 0 <= magnet < tray.size { board.place(magnet, line) }
    }
  }

  board
}
