// What the player has to go on: what's true, and what the aunt would like to be true.
import ../chosen
import ../posting
import ../progress
import ../rules/board { line_count }

pub view Facts() {
  live contradicted = List.filled_by(line_count, line => posting.exposed_lie(line))

  <section class="facts pinned" aria-labelledby="facts-title">
    <h2 id="facts-title" class="caption">"The awful truth"</h2>
    <ol>
      for at, fact in chosen.present.facts key fact.text {
        <li class.contradicted={@contradicted.has(Size(at))}>{fact.text}</li>
      }
    </ol>
  </section>
}

pub view Hopes() {
  <section class="hopes pinned" aria-labelledby="hopes-title">
    <h2 id="hopes-title" class="caption">"She hopes to hear"</h2>
    <ul>
      for hope in chosen.present.hopes key hope.wish { <li>{hope.wish}</li> }
    </ul>
    <p class="goal">
      "These score triple. For three hearts, score {chosen.present.par}."
      if progress.best_score(chosen.present) is some(best) { " Your best is {best}." }
    </p>
  </section>
}
