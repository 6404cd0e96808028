// What the aunt has made of the notes so far.
import storage
import ./presents/year { presents }
import ./rules/present { Present }
import ./rules/records { Records }
import ./rules/review { Outcome, Review }

live saved = storage.slot("records", Records())

pub live total_hearts = presents.sum(one => hearts(one))

pub fn best_score(answered: Present) -> Int? { @saved.value.best_score(answered) }

pub fn best_outcome(answered: Present) -> Outcome? { @saved.value.best_outcome(answered) }

pub fn hearts(answered: Present) -> Int { @saved.value.hearts(answered) }

pub fn record(marked: Review, answered: Present) { @saved.change(it => it.enter(marked, answered)) }
