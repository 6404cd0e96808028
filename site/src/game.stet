// The present that's being answered, and the note so far. Both are kept in the browser.
import json { Json }
import storage
import ./presents/year { presents }
import ./progress
import ./recital
import ./rules/review { Review }
import ./rules/board { Board, LineIndex, line_count }
import ./rules/words { Word }

live chosen = storage.slot<Text>("present", "")

// For each present's id, the magnets on each line.
data Drafts { layouts: Map<Text, List<List<Int>>> = Map() }
Drafts is Json

live drafts = storage.slot("drafts", Drafts {}, on.outside_change: forget_refilled_lines())

pub live round = presents.find_where(one => one.id == @chosen.value) else 0
pub live present = presents[@round]
pub live magnets = draft_of(@round)

// A magnet that's tapped in the tray goes on the end of this line.
pub var active_line: LineIndex = 0

// The latest note that was posted for each present, on this visit.
var posted = Map<Text, Review>()

// The magnets that Clear took off a line, by its round and line, for as long as it stays empty.
var cleared = Map<(Size, LineIndex), List<Size>>()

// The position of the fact that a line contradicts, once she has caught it and until it's changed.
pub fn exposed_lie(line: LineIndex) -> Size? {
  marked = try @posted.get(@present.id)
  same = try marked.lines.first_where(other => other.words == @magnets.words_on(line))
  if same.verdict is :lie(_, fact) { fact } else { none }
}

pub fn open(id: Str) {
  save_choice(id)
  @active_line = 0
}

pub fn choose_line(line: LineIndex) { @active_line = line }

pub fn next_line() { @active_line = (@active_line + 1) % line_count }

pub fn pick(magnet: Size) {
  if @magnets.line_of(magnet) is none { place(magnet, @active_line) }
}

pub fn place(magnet: Size, line: LineIndex, before: Size? = none) {
  rearrange(draft => draft.place(magnet, line, before: before))
  @active_line = line
}

pub fn put_back(magnet: Size) {
  @active_line = @magnets.line_of(magnet) else return
  rearrange(draft => draft.put_back(magnet))
}

pub fn clear_line(line: LineIndex) {
  swept = @magnets.magnets_on(line)
  rearrange(draft => draft.clear_line(line))
  @cleared[(@round, line)] = swept
  @active_line = line
}

pub fn offers_undo(line: LineIndex) -> Bool { @cleared.has((@round, line)) }

// The words that have to come off other lines before this one's Clear can be undone.
pub fn undo_waits_for(line: LineIndex) -> List<Word> {
  swept = @cleared.get((@round, line)) else return []
  _ = @magnets.with_line_back(line, swept) catch shortage { return shortage.words }
  []
}

// Returns false, and changes nothing, if there's no offer or it's waiting for some words.
pub fn undo_clear(line: LineIndex) -> Bool {
  // A tab that was frozen may have missed another's save, which Undo mustn't overwrite.
  @drafts.read_again()
  swept = @cleared.get((@round, line)) else return false
  keep(@magnets.with_line_back(line, swept) catch _ { return false })
  @active_line = line
  true
}

pub fn post() {
  note = @magnets.note()
  marked = Review.of(note, @present)
  progress.record(marked, @present)
  @posted[@present.id] = marked
  recital.begin(note, @present)
}

fn draft_of(at: Size) -> Board {
  Board.restored(@drafts.value.layouts.get(presents[at].id) else [], presents[at].tray)
}

fn rearrange(change: fn(edit Board)) {
  var draft = copy @magnets
  change(edit draft)
  keep(draft)
}

fn keep(draft: Board) {
  save_draft(@present.id, draft.layout())
  forget_refilled_lines()
}

// A magnet on a line ends its offer of Undo, however it got there and whichever tab put it there.
fn forget_refilled_lines() {
  @cleared.retain(((at, line), _) => draft_of(at).magnets_on(line).is_empty())
}

fn save_choice(id: Str) { @chosen.set(id) }

fn save_draft(id: Str, layout: [List<Int>]) { @drafts.change(it => it.layouts[id] = copy layout) }
