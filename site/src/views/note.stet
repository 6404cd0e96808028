import browser
import icons { Icon }
import ../chosen
import ../hand { Landing }
import ../posting
import ../presents/year { presents }
import ../rules/board { LineIndex, line_count }
import ../rules/grammar { parse_line }
import ../rules/unreadable { trouble }
import ../rules/wording { strict_reading_of_line }
import ../rules/words { Thing, Word }
import ../undo
import ../writing
import ./magnet { Magnet }

pub view Note() {
  <section class="note pinned" aria-label="Your note">
    <h2>"Dear Aunt Hilda,"</h2>
    for line in 0..line_count { <Line line={line}/> }
    <footer>
      <p>"Yours truly (strictly speaking)"</p>
      <button
        type="button"
        class="primary"
        disabled={writing.magnets.placed.is_empty()}
        on.click={posting.post()}
      >
        <Icon name={icons.mail}/>"Post the note"
      </button>
    </footer>
  </section>
}

live prompt = if chosen.present.id == presents[0].id and writing.magnets.placed.is_empty() {
  "Tap or drag the magnets. Try THANK YOU FOR THE SOCKS."
} else {
  "Tap or drag magnets to make a sentence."
}

view Line(line: LineIndex) {
  live on_line = writing.magnets.words_on(line)
  live is_active = writing.active_line == line
  live has_caret = if hand.held is none {
    @is_active
  } else {
    hand.landing == Landing.line(line, none)
  }

  live gloss = gloss_of(@on_line, chosen.present.gift)
  live awaited = undo.waits_for(line).map(word => word.text())

  fn clear() {
    undo.clear_line(line)
    Window.focus("undo-{line}")
  }

  fn undo_clear() {
    if undo.restore_line(line) { Window.focus("clear-{line}") }
  }

  <div
    id="line-{line}"
    class="line"
    class.active={@is_active}
    role="group"
    aria-label="Sentence {line + 1}"
    tabindex="-1"
  >
    <div class="magnets">
      for at in writing.magnets.magnets_on(line) {
        <Magnet
          word={writing.magnets.tray[at]}
          id="placed-{at}"
          class="placed"
          class.lifted={hand.held == at}
          class.making-room={hand.landing == Landing.line(line, at)}
          on.click={writing.put_back(at)}
          on.pointerdown={hand.press(at, event)}
          on.keydown={hand.nudge(at, event)}
        />
      }
      <button
        type="button"
        class="caret plain"
        class.showing={@has_caret}
        aria-label="Write sentence {line + 1}"
        aria-pressed={@is_active}
        on.click={writing.choose_line(line)}
      >
        if @is_active and @on_line.is_empty() { {@prompt} }
      </button>
    </div>
    if not @on_line.is_empty() {
      <button
        type="button"
        id="clear-{line}"
        class="clear ghost icon small"
        aria-label="Clear sentence {line + 1}"
        on.click={clear()}
      >
        <Icon name={icons.x}/>
      </button>
    } else if undo.is_offered(line) {
      <button
        type="button"
        id="undo-{line}"
        class="undo small"
        aria-label="Undo clearing sentence {line + 1}"
        aria-disabled={not @awaited.is_empty()}
        aria-describedby="gloss-{line}"
        on.click={undo_clear()}
      >
        "Undo"
      </button>
    }
    <p id="gloss-{line}" class="gloss" class.readable={@gloss.is_readable} aria-live="polite">
      {@gloss.text}
      if not @awaited.is_empty() { "To undo, first take back {@awaited.join(", ")}." }
      if posting.exposed_lie(line) is some(fact) {
        <strong>" That contradicts fact {fact + 1}."</strong>
      }
    </p>
  </div>
}

data Gloss { text: Text, is_readable: Bool = false }

// This says what a line claims, but leaves it to the player to decide whether that's true.
fn gloss_of(line: [Word], gift: Thing) -> Gloss {
  if line.is_empty() { return Gloss { text: "" } }
  sentences = parse_line(line, gift) catch problem { return Gloss { text: trouble(problem, line) } }
  Gloss { text: "This claims: {strict_reading_of_line(sentences)}.", is_readable: true }
}
