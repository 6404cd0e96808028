import ./words { spell, write_out }

type Magnet = Int where 0 <= it < 6
type Step = place(Magnet, LineIndex, position: Magnet) | put_back(Magnet) | clear(LineIndex)

test "a board matches a plain list for each line" (steps: List<Step>) {
  var board = Board(spell("I I LOVE YOU VERY MUCH"))
  var lines = List.filled(line_count, List<Size>())
  for step in steps {
    match step {
      :place(magnet, line, position) => {
        for edit magnets in lines { magnets.retain(other => other != magnet) }
        board.place(magnet, line, before: lines[line].get(position))
        lines[line].insert(min(position, lines[line].size), magnet)
      }
      :put_back(magnet) => {
        for edit magnets in lines { magnets.retain(other => other != magnet) }
        board.put_back(magnet)
      }
      :clear(line) => {
        lines[line].clear()
        board.clear_line(line)
      }
    }

    for line in 0..line_count { expect board.magnets_on(line) == lines[line] }

    // The page saves the board after each move, and what it draws and posts has been read back.
    read_back = Board.restored(board.layout(), board.tray)
    for line in 0..line_count { expect read_back.magnets_on(line) == lines[line] }
    for magnet in 0..board.tray.size {
      expect read_back.line_of(magnet) == lines.find_where(magnets => magnets.has(magnet))
    }
  }
}

test "a note leaves out the empty lines" {
  var board = Board(spell("YOU THANK I"))
  board.place(2, 3)
  board.place(0, 1)
  board.place(1, 1, before: 0)
  expect board.note().map(words => write_out(words)) == ["THANK YOU", "I"]
}

test "a note can't be spelled with more of a word than the tray has, or on too many lines" {
  note = [spell("THANK YOU"), spell("I LOVE YOU")]
  expect Board.spelling(note, spell("I YOU THANK LOVE")) is none
  expect Board.spelling(note, spell("I YOU YOU THANK LOVE"))?.note() == note.list()
  expect Board.spelling(List.filled(5, spell("I")), spell("I I I I I")) is none
}

test "a damaged layout is restored as far as it makes sense" {
  board = Board.restored([[1, 7, -1], [0, 0], [], [], [2]], spell("YOU THANK I"))
  expect board.layout() == [[1], [0], [], []]
}

test "a line comes back on its own magnets, or on a twin of one that's in use" {
  var board = Board(spell("I I LOVE YOU YOU"))
  expect board.with_line_back(1, [1, 2, 4]).layout() == [[], [1, 2, 4], [], []]
  board.place(4, 0)
  expect board.with_line_back(1, [1, 2, 4]).layout() == [[4], [1, 2, 3], [], []]
  board.place(3, 2)
  board.place(2, 2)
  expect board.with_line_back(1, [1, 2, 4]) fails Shortage { words: spell("LOVE YOU") }
}

test "a cleared line comes back exactly when the tray has its words" (
  written: List<Magnet>,
  moves: List<(Magnet, LineIndex)>,
  line: LineIndex,
) {
  var board = Board(spell("I I I YOU YOU LOVE"))
  for magnet in written { board.place(magnet, line) }
  (cleared, words) = (board.magnets_on(line), board.words_on(line))
  board.clear_line(line)
  for (magnet, other) in moves {
    if other != line { board.place(magnet, other) }
  }

  // Crosses off the note's words, and then the line's, from a list of the tray's.
  var left = copy board.tray, missing = List<Word>()
  for word in board.note().flat_map(on_line => on_line) + words {
    if left.find(word) is some(at) { _ = left.remove(at) } else { missing.push(word) }
  }

  after = board.with_line_back(line, cleared) catch shortage {
    expect shortage.words == missing and not missing.is_empty()
    return
  }

  expect missing.is_empty() and after.words_on(line) == words
  for other in 0..line_count {
    expect other == line or after.magnets_on(other) == board.magnets_on(other)
  }
}
