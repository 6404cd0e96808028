// Posting the note, and the marks that her reading leaves on its lies.
import ./chosen
import ./progress
import ./recital
import ./rules/board { LineIndex }
import ./rules/review { Review }
import ./writing

// For each present's id, the latest note that was posted on this visit.
var posted = Map<Text, Review>()

pub fn post() {
  note = writing.magnets.note()
  marked = Review.of(note, chosen.present)
  progress.record(marked, chosen.present)
  @posted[chosen.present.id] = marked
  recital.begin(note, chosen.present)
}

// The position of the fact that a line contradicts, once she has caught it and until it's changed.
pub fn exposed_lie(line: LineIndex) -> Size? {
  marked = try @posted.get(chosen.present.id)
  same = try marked.lines.first_where(other => other.words == writing.magnets.words_on(line))
  if same.verdict is :lie(_, fact) { fact } else { none }
}
