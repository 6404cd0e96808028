import browser
import ../chosen
import ../hand
import ../rules/grammar { fits_so_far }
import ../writing
import ./magnet { Magnet }

// A magnet that's in use leaves its ghost behind, so that the others stay where the hand expects.
pub view Tray() {
  live so_far = writing.magnets.words_on(writing.active_line)
  live fitting =
    writing.magnets.tray.map(word => fits_so_far(@so_far + [word], chosen.present.gift))

  <section id="tray" aria-label="Tray of magnets">
    for at, word in writing.magnets.tray key at {
      is_used = writing.magnets.line_of(at) is not none
      <Magnet
        word={word}
        id="spare-{at}"
        class.fits={@fitting[at] and not is_used}
        aria-disabled={is_used}
        class.lifted={hand.held == at}
        on.click={await staying_put(() => writing.pick(at))}
        on.pointerdown={if not is_used { hand.press(at, event) }}
      />
    }
    <button type="button" class="next" on.click={await staying_put(() => writing.next_line())}>
      "Next sentence"
    </button>
    <p>"Underlined words could come next."</p>
  </section>
}

// A change can make the note taller or shorter. The page then scrolls by as much, before it's next
// shown, so that the tray doesn't move from under a finger.
fn staying_put(change: fn()) {
  before = top_of_tray()
  change()
  await next_draw()
  window.scroll_by(top: top_of_tray() - before, behavior: :instant)
}

fn top_of_tray() -> F64 {
  document.element("section#tray").get_bounding_client_rect().y
}
