// One round of the game.
import ./facts { Fact }
import ./impressions { Theme }
import ./words { Thing, Word }

// Something that the aunt is fishing for.
pub data Hope { theme: Theme, wish: Text, hint: Text }

// `id` names its picture and what's saved about it, so it mustn't change.
// Drafts are saved by their magnets' positions in `tray`, so a new magnet has to go on its end.
// `par` is the score that earns every heart, and `answer` is a truthful note that reaches it.
pub data Present {
  key id: Text,
  name: Text,
  gift: Thing,
  occasion: Text,
  tag: Text,
  facts: List<Fact>,
  hopes: List<Hope>,
  tray: List<Word>,
  answer: List<List<Word>>,
  par: Par,
}

pub type Par = Int where it >= 3

pub fn Present.hopes_for(self, theme: Theme) -> Bool { @hopes.any(hope => hope.theme == theme) }
