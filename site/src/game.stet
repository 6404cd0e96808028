// The present that's being answered, and the note so far.
import ./presents/year { presents }
import ./rules/board { Board, LineIndex, line_count }

pub var round: Size = 0
pub live present = presents[@round]

pub var magnets = Board(presents[0].tray)

// A magnet that's tapped in the tray goes on the end of this line.
pub var active_line: LineIndex = 0

pub fn choose_line(line: LineIndex) { @active_line = line }

pub fn next_line() { @active_line = (@active_line + 1) % line_count }

pub fn pick(magnet: Size) {
  if @magnets.line_of(magnet) is none { place(magnet, @active_line) }
}

pub fn place(magnet: Size, line: LineIndex, before: Size? = none) {
  @magnets.place(magnet, line, before: before)
  @active_line = line
}

pub fn put_back(magnet: Size) {
  @active_line = @magnets.line_of(magnet) else return
  @magnets.put_back(magnet)
}

pub fn clear_line(line: LineIndex) {
  @magnets.clear_line(line)
  @active_line = line
}
