// The snapshots on the fridge door.
import ../chosen
import ../progress
import ./aunt { Aunt }
import ./reactions { mood_after }

pub view Gift() {
  <section class="gift" aria-label="The present" key={chosen.present.id}>
    <figure class="pinned">
      <img src="/presents/{chosen.present.id}.svg" alt=""/>
      <figcaption>{chosen.present.name}</figcaption>
    </figure>
    <div class="tag">
      <h2 class="caption">{chosen.present.occasion}</h2>
      <p>{chosen.present.tag}</p>
    </div>
  </section>
}

// She looks as she did after your best note about this present.
pub view Portrait() {
  live mood = progress.best_outcome(chosen.present).map(mood_after) else :expectant

  <figure class="portrait pinned">
    <div class="wallpaper"><Aunt mood={@mood}/></div>
    <figcaption>
      "Aunt Hilda"
      <small>
        "A retired judge. She spots every lie, but takes any truth as a compliment if she can."
      </small>
    </figcaption>
  </figure>
}
