// A line that the aunt has read, with what it claimed, what she made of it, and what it scored.
import ../rules/facts { Fact }
import ../rules/review { Award, Line }
import ../rules/unreadable { trouble }
import ../rules/wording { as_prose, fond_reading, strict_reading }

pub view MarkedLine(line: Line, known: [Fact], fact_id: HtmlName, ...article) {
  <article ...>
    <p class="sentence">"{as_prose(line.words)}."</p>
    match line.verdict {
      :returned(problem) => {
        <strong class="stamp returned">"Returned"</strong>
        <p class="remark">"{trouble(problem, line.words)} There’s no penalty."</p>
      }
      :lie(sentences, at) => {
        <strong class="stamp lie">"Lie"</strong>
        for half, sentence in sentences key half {
          <p class="remark"><span>"It claims "</span>{strict_reading(sentence)}</p>
        }
        <blockquote id={fact_id}><b>"Fact {at + 1}: "</b>{known[at].text}</blockquote>
      }
      :accepted(sentences) => {
        <strong class="stamp" class.loss={line.points() < 0}>{signed(line.points())}</strong>
        for half, sentence in sentences key half {
          awards = line.awards.filter(award => award.half == half)
          <p class="remark"><span>"It claims "</span>{strict_reading(sentence)}</p>
          for at, award in awards key at { <Heard award={award}/> }
          if awards.is_empty() {
            <p class="remark"><span>"She hears "</span>"nothing that she cares about"</p>
          }
        }
      }
    }
  </article>
}

view Heard(award: Award) {
  live reason = if award.is_repeat {
    ", said before"
  } else if award.is_tripled {
    ", tripled"
  } else {
    ""
  }

  <p class="remark heard">
    <span>"She hears "</span>
    "{fond_reading(award.impression)} "
    <small>"({signed(award.points)}{@reason})"</small>
  </p>
  if award.impression.is_general {
    <p class="remark">
      <span>"But "</span>
      "you only said so in general, which is worth one point at most either way, and is never tripled"
    </p>
  }
}

pub fn signed(points: Int) -> Text {
  if points < 0 { "−{-points}" } else { "+{points}" }
}
