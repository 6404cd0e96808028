// What the player has to go on: what's true, and what the aunt would like to be true.
import ../game

pub view Facts() {
  <section class="facts pinned" aria-labelledby="facts-title">
    <h2 id="facts-title" class="caption">"The awful truth"</h2>
    <ol>
      for fact in game.present.facts key fact.text { <li>{fact.text}</li> }
    </ol>
  </section>
}

pub view Hopes() {
  <section class="hopes pinned" aria-labelledby="hopes-title">
    <h2 id="hopes-title" class="caption">"She hopes to hear"</h2>
    <ul>
      for hope in game.present.hopes key hope.wish { <li>{hope.wish}</li> }
    </ul>
    <p>"These score triple."</p>
  </section>
}
