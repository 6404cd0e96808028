// Writing the note for the chosen present: where its magnets are, and which line is being written.
import ./chosen
import ./drafts
import ./rules/board { Board, LineIndex, line_count }

pub live magnets = drafts.board_for(chosen.present.id)

// A magnet that's tapped in the tray goes on the end of this line.
pub var active_line: LineIndex = 0

pub fn open_present(id: Str) {
  chosen.save(id)
  @active_line = 0
}

pub fn choose_line(line: LineIndex) { @active_line = line }

pub fn next_line() { @active_line = (@active_line + 1) % line_count }

pub fn pick(magnet: Size) {
  if @magnets.line_of(magnet) is none { place(magnet, @active_line) }
}

pub fn place(magnet: Size, line: LineIndex, before: Size? = none) {
  rearrange(draft => draft.place(magnet, line, before: before))
  @active_line = line
}

pub fn put_back(magnet: Size) {
  @active_line = @magnets.line_of(magnet) else return
  rearrange(draft => draft.put_back(magnet))
}

pub fn clear_line(line: LineIndex) {
  rearrange(draft => draft.clear_line(line))
  @active_line = line
}

pub fn keep(draft: Board) { drafts.save(chosen.present.id, draft.layout()) }

fn rearrange(change: fn(edit Board)) {
  var draft = copy @magnets
  change(edit draft)
  keep(draft)
}
