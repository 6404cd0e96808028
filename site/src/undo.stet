// Clearing a line, and the offer to undo that. The offers aren't saved.
import ./chosen
import ./drafts
import ./rules/board { LineIndex }
import ./rules/words { Word }
import ./writing

// The magnets that Clear took off a line, by its present's id and the line.
var offers = Map<(Text, LineIndex), List<Size>>()

// A magnet on a line ends its offer, however it got there and whichever tab put it there.
pub fn end_stale_offers() { @offers.retain(((id, line), _) => not is_refilled(id, line)) }

task watch_drafts {
  run while @offers.any(((id, line), _) => is_refilled(id, line))

  end_stale_offers()
}

fn is_refilled(id: Str, line: LineIndex) -> Bool {
  not drafts.board_for(id).magnets_on(line).is_empty()
}

pub fn clear_line(line: LineIndex) {
  swept = writing.magnets.magnets_on(line)
  writing.clear_line(line)
  @offers[(chosen.present.id, line)] = swept
}

pub fn is_offered(line: LineIndex) -> Bool { @offers.has((chosen.present.id, line)) }

// The words that have to come off other lines before this one's Clear can be undone.
pub fn waits_for(line: LineIndex) -> List<Word> {
  swept = @offers.get((chosen.present.id, line)) else return []
  _ = writing.magnets.with_line_back(line, swept) catch shortage { return shortage.words }
  []
}

// Returns false, and changes nothing, if there's no offer or it's waiting for some words.
pub fn restore_line(line: LineIndex) -> Bool {
  // Undo mustn't overwrite a save that this tab missed.
  drafts.catch_up()
  swept = @offers.get((chosen.present.id, line)) else return false
  writing.keep(writing.magnets.with_line_back(line, swept) catch _ { return false })
  writing.choose_line(line)
  true
}
