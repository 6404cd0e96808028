// The best scores so far, and the hearts that they put on the shelf.
import json { Json }
import ./present { Present }
import ./review { Outcome, Review, truthful_outcome }

// For each present's id, the best score of a note that had no lie in it.
pub type Records { best_scores: Map<Text, Int> = Map() }
  // No method lowers or drops a best score, or takes away a heart.
  claim every method {
    every id, best in old @best_scores { @best_scores.get(id) is some(kept) and kept >= best }
  }
  claim every method {
    every shelved: Present { @hearts(shelved) >= (old self).hearts(shelved) }
  }

pub Records is Json

pub fn Records.new() -> Records {
  claim every present: Present { result.hearts(present) == 0 }

  Records {}
}

pub fn Records.best_score(self, present: Present) -> Int? { @best_scores.get(present.id) }

pub fn Records.best_outcome(self, present: Present) -> Outcome? {
  truthful_outcome(try @best_score(present), present.par)
}

pub fn Records.hearts(self, present: Present) -> Int { @best_outcome(present)?.hearts else 0 }

pub fn Records.enter(edit self, marked: Review, present: Present) {
  // The shelf has the hearts that she gave this note, unless it had more already.
  claim @hearts(present) == max(old @hearts(present), marked.outcome(present.par).hearts)

  // "Your best" never goes down, and a truthful note that beats it takes its place.
  spec best = old @best_score(present) else 0
  spec is_better = not marked.has_lie() and marked.score() > max(best, 0)
  claim (@best_score(present) else 0) == if is_better { marked.score() } else { best }

  // A note with a lie in it leaves no trace, and no note touches another present's score.
  claim if any line in marked.lines { line.verdict is :lie(_, _) } { identical(self, old self) }
  claim every id: Text {
    id == present.id or @best_scores.get(id) == (old @best_scores).get(id)
  }

  score = marked.score()
  if marked.has_lie() or score <= 0 { return }
  @best_scores[present.id] = max(score, @best_score(present) else 0)
}
