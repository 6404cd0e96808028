// What the aunt has made of the notes so far.
import json { Json }
import storage
import ./presents/year { presents }
import ./rules/present { Present }
import ./rules/review { Outcome, Review, truthful_outcome }

// For each present's id, the best score of a note that had no lie in it.
data Records { best_scores: Map<Text, Int> = Map() }
Records is Json

live records = storage.slot("records", Records {})

pub live total_hearts = presents.sum(one => hearts(one))

pub fn best_score(answered: Present) -> Int? { @records.value.best_scores.get(answered.id) }

pub fn best_outcome(answered: Present) -> Outcome? {
  truthful_outcome(try best_score(answered), answered.par)
}

pub fn hearts(answered: Present) -> Int { best_outcome(answered)?.hearts else 0 }

pub fn record(marked: Review, answered: Present) {
  (id, score) = (answered.id, marked.score())
  if marked.has_lie() or score <= 0 { return }
  @records.change(it => it.best_scores[id] = max(score, it.best_scores.get(id) else 0))
}
