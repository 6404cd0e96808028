// The snapshots on the fridge door.
import ../game
import ../progress
import ./aunt { Aunt }
import ./reactions { mood_after }

pub view Gift() {
  <section class="gift" aria-label="The present" key={game.present.id}>
    <figure class="pinned">
      <img src="/presents/{game.present.id}.svg" alt=""/>
      <figcaption>{game.present.name}</figcaption>
    </figure>
    <div class="tag">
      <h2 class="caption">{game.present.occasion}</h2>
      <p>{game.present.tag}</p>
    </div>
  </section>
}

// She looks as she did after your best note about this present.
pub view Portrait() {
  live mood = progress.best_outcome(game.present).map(mood_after) else :expectant

  <figure class="portrait pinned">
    <div class="wallpaper"><Aunt mood={@mood}/></div>
    <figcaption>
      "Aunt Hilda"
      <small>
        "A retired judge. She spots every lie, but takes any truth as a compliment if she can."
      </small>
    </figcaption>
  </figure>
}
