// The lemmas for counting a word in a note.
part of board

proof fn no_word_is_overused(board: Board, word: Word) {
  claim board.written().filter(words => not words.is_empty()).sum(words => words.count_of(word))
    <= board.tray.count_of(word)

  lines_add_up(board, word, line_count)
  placed_are_among_tray(board, word)
  filter_sum(board.written(), words => not words.is_empty(), words => words.count_of(word))
}

// Counting the top lines one by one counts each of their magnets once.
proof fn lines_add_up(board: Board, word: Word, top: Int) {
  require top >= 0
  claim range_list(0, top).map(line => board.written_on(line)).sum(words => words.count_of(word))
    == times_above(board.placed, board.tray, word, top)

  if top > 0 {
    lines_add_up(board, word, top - 1)
    one_more_line(board.placed, board.tray, word, top - 1)
  }
}

spec fn times_above(placed: [Placement], tray: [Word], word: Word, line: Int) -> Int {
  placed.count(placement => placement.line < line and tray[placement.magnet] == word)
}

proof fn one_more_line(placed: [Placement], tray: [Word], word: Word, line: Int) {
  require every placement in placed { placement.magnet < tray.size }

  spec on_line = placed.filter(placement => placement.line == line)
  claim times_above(placed, tray, word, line + 1) - times_above(placed, tray, word, line)
    == on_line.map(placement => tray[placement.magnet]).count_of(word)

  if placed.size > 0 { one_more_line(placed[..placed.size - 1], tray, word, line) }
}

// The placed magnets that have this word are all different, and each has a place in the tray.
proof fn placed_are_among_tray(board: Board, word: Word) {
  claim board.placed.count(placement => board.tray[placement.magnet] == word)
    <= board.tray.count_of(word)

  spec used = board.placed.filter(placement => board.tray[placement.magnet] == word)
  spec places = range_list(0, board.tray.size).filter(magnet => board.tray[magnet] == word)
  prove every placement in used {
    range_list(0, board.tray.size)[placement.magnet] == placement.magnet
  }

  pigeonhole(used, placement => Int(placement.magnet), places)
  places_are_counted(board.tray, word, board.tray.size)
}

// The other way round, each of the word's places in the tray belongs to a placed magnet.
proof fn a_word_with_no_spare_is_used_up(board: Board, word: Word) {
  require every magnet in 0..board.tray.size {
    board.tray[magnet] != word or any placement in board.placed { placement.magnet == magnet }
  }

  claim board.times_used(word) >= board.tray.count_of(word)

  spec used = board.placed.filter(placement => board.tray[placement.magnet] == word)
  spec places = range_list(0, board.tray.size).filter(magnet => board.tray[magnet] == word)
  pigeonhole(places, magnet => magnet, used.map(placement => Int(placement.magnet)))
  places_are_counted(board.tray, word, board.tray.size)
}

proof fn places_are_counted(tray: [Word], word: Word, size: Int) {
  require 0 <= size <= tray.size
  claim range_list(0, size).count(magnet => tray[magnet] == word) == tray[..size].count_of(word)

  if size > 0 { places_are_counted(tray, word, size - 1) }
}
