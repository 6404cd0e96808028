// The snapshots on the fridge door.
import ../game

pub view Gift() {
  <section class="gift" aria-label="The present" key={game.present.id}>
    <figure class="pinned">
      <img src="/presents/{game.present.id}.svg" alt=""/>
      <figcaption>{game.present.name}</figcaption>
    </figure>
    <div class="tag">
      <h2 class="caption">{game.present.occasion}</h2>
      <p>{game.present.tag}</p>
    </div>
  </section>
}
