// Each present's note so far. The drafts are kept in the browser, so every tab shares them.
import json { Json }
import storage
import ./presents/year { present_with }
import ./rules/board { Board }
import ./undo

// For each present's id, the magnets on each line.
data Drafts { layouts: Map<Text, List<List<Int>>> = Map() }
Drafts is Json

// Undo watches the drafts for itself, but has to be told of another tab's save, since this tab may
// find it and write over it in one step.
live saved = storage.slot("drafts", Drafts {}, on.outside_change: undo.end_stale_offers())

pub fn board_for(id: Str) -> Board {
  present = present_with(id) else panic("{id} isn't in the year")
  Board.restored(@saved.value.layouts.get(id) else [], present.tray)
}

pub fn save(id: Str, layout: [List<Int>]) { @saved.change(it => it.layouts[id] = copy layout) }

// A tab that was frozen may have missed another's save.
pub fn catch_up() { @saved.read_again() }
