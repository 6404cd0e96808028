// Scores a note, a line at a time, as the aunt reads it.
import ./impressions { Impression, Theme, impressions }
import ./present { Par, Present }
import ./verdict { Verdict, judge }
import ./words { Word }

const hope_multiplier = 3

// `is_repeat` says that she'd already been pleased about this theme, so only the increase counted.
// `half` is 0 for a line's first sentence, and 1 for one that AND joins to it.
pub data Award {
  half: Size,
  impression: Impression,
  points: Int,
  is_tripled: Bool,
  is_repeat: Bool,
}

pub data Line { words: List<Word>, verdict: Verdict, awards: List<Award> }

pub fn Line.points(self) -> Int { @awards.sum(award => award.points) }

pub type Review { pub readonly lines: List<Line> = [], best_by_theme: Map<Theme, Int> = Map() }
  // Neither a lie nor a line that's returned scores anything.
  claim every line in @lines { line.verdict is :accepted(_) or line.awards.is_empty() }
  // What she hears in a generality is worth one point at most, either way.
  claim every line in @lines { are_generalities_capped(line.awards) }

spec fn are_generalities_capped(awards: [Award]) -> Bool {
  every given in awards {
    not given.impression.is_general or (-1 <= given.points <= 1 and not given.is_tripled)
  }
}

pub fn Review.new() -> Review { Review {} }

pub fn Review.of(note: [List<Word>], present: Present) -> Review {
  // Every line is judged, in order, as it was written and against this present's facts.
  claim result.lines.size == note.size
  claim every at, line in result.lines {
    line.words == note[at] and line.verdict == judge(note[at], present.gift, present.facts)
  }

  // So a lie is caught wherever it stands, and a note with none is never accused.
  claim result.has_lie() == any words in note { is_lie(words, present) }

  var review = Review()
  for words in note { review.hear(words, present) }
  review
}

pub spec fn is_lie(words: [Word], present: Present) -> Bool {
  judge(words, present.gift, present.facts) is :lie(_, _)
}

pub fn Review.hear(edit self, words: [Word], present: Present) {
  spec judged = judge(words, present.gift, present.facts)
  claim @lines.size == old @lines.size + 1 and @lines[@lines.size - 1].verdict == judged
  claim @lines[@lines.size - 1].words == words and identical(@lines[..@lines.size - 1], old @lines)
  claim @has_lie() == (old @has_lie() or judged is :lie(_, _))

  // There's no penalty for a line that she can't read, either now or on the lines that follow it.
  claim if judged is :returned(_) {
    @score() == old @score() and identical(@best_by_theme, old @best_by_theme)
  }

  // Nor does such a line cost a heart.
  claim if judged is :returned(_) { @outcome(present.par) == old @outcome(present.par) }

  verdict = judge(words, present.gift, present.facts)
  var awards = List<Award>()
  if verdict is :accepted(sentences) {
    for half, sentence in sentences {
      invariant are_generalities_capped(awards)

      for impression in impressions(sentence) {
        invariant are_generalities_capped(awards)

        is_hoped_for = present.hopes_for(impression.theme)
        awards.push(award(edit @best_by_theme, half, impression, is_hoped_for))
      }
    }
  }

  @lines.push(Line { words, verdict, awards })
}

// Every insult counts, but only the best compliment on each theme does. A generality is worth one
// point at most, either way.
fn award(
  edit best_by_theme: Map<Theme, Int>,
  half: Size,
  impression: Impression,
  is_hoped_for: Bool,
) -> Award {
  is_tripled = is_hoped_for and not impression.is_general
  flattery: Int = if impression.is_general {
    impression.flattery.clamp(-1, 1)
  } else {
    impression.flattery
  }

  worth = flattery * (if is_tripled { hope_multiplier } else { 1 })
  if worth <= 0 {
    return Award { half, impression, points: worth, is_tripled, is_repeat: false }
  }

  best = best_by_theme.get(impression.theme) else 0
  best_by_theme[impression.theme] = max(best, worth)
  is_repeat = best > 0
  points = if is_repeat { max(worth - best, 0) } else { worth }
  Award { half, impression, points, is_tripled, is_repeat }
}

pub fn Review.score(self) -> Int { @lines.sum(line => line.points()) }

pub fn Review.has_lie(self) -> Bool { @lines.any(line => line.verdict is :lie(_, _)) }

pub fn Review.has_praised(self, theme: Theme) -> Bool { @best_by_theme.has(theme) }

pub table Outcome | hearts: Int {
  caught          | 0
  hurt            | 0
  unmoved         | 0
  pleased         | 1
  delighted       | 2
  overjoyed       | 3
}

pub fn Review.outcome(self, par: Par) -> Outcome {
  claim (result == :caught) == @has_lie()

  // No amount of flattery makes up for a lie.
  claim if result.hearts > 0 {
    every line in @lines { line.verdict is not :lie(_, _) }
  }

  if @has_lie() { :caught } else { truthful_outcome(@score(), par) }
}

pub fn truthful_outcome(score: Int, par: Par) -> Outcome {
  // Each third of par earns a heart.
  claim every hearts in 1..=3 { (result.hearts >= hearts) == (3 * score >= hearts * par) }

  if score >= score_for(3, par) { return :overjoyed }
  if score >= score_for(2, par) { return :delighted }
  if score >= score_for(1, par) { return :pleased }
  if score < 0 { :hurt } else { :unmoved }
}

// The lowest score that earns this many hearts.
pub fn score_for(hearts: Int, par: Par) -> Int { (par * hearts).ceil_div(3) }
