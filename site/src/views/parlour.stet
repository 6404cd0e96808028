// The aunt's parlour, where she reads the note aloud and each line is marked.
import icons { Icon }
import widgets/dialog
import ../presents/year { id_after, presents }
import ../progress
import ../recital { Recital }
import ../rules/review { Outcome, score_for }
import ../voice
import ../writing
import ./aunt { Aunt }
import ./hearts { Hearts }
import ./marks { MarkedLine }
import ./reactions { mood_during, speech_during }

pub view Parlour(reading: Recital) {
  live outcome = reading.heard.outcome(reading.present.par)
  live next_id = if @outcome.hearts > 0 { id_after(reading.present) } else { none }
  live ends_the_year =
    reading.is_over and @outcome.hearts > 0 and reading.present.id == presents.last()?.id

  // The letter keeps up with her, and at the end goes back to the first lie, if there was one.
  task scroll_letter {
    restart on reading.heard.lines.size, reading.is_over

    lines = reading.heard.lines
    if reading.is_over and lines.find_where(line => line.verdict is :lie(_, _)) is some(at) {
      Window.scroll_into_view("marked-{at}")

      // A long line may not fit along with its fact, and then it's the fact that has to show.
      Window.scroll_into_view("against-{at}")
    } else if @ends_the_year {
      Window.scroll_into_view("postscript")
    } else if not lines.is_empty() {
      Window.scroll_into_view("marked-{lines.size - 1}")
    }
  }

  <dialog.Dialog class="parlour" aria-label="Aunt Hilda reads your note" on.close={recital.close()}>
    <div class="rooms">
      <div class="stage wallpaper">
        <p class="speech">{speech_during(reading)}</p>
        <Aunt mood={mood_during(reading)} is_talking={reading.words_spoken > 0} has_note={true}/>
        <button
          type="button"
          class="mute icon"
          aria-label="Mute her voice"
          aria-pressed={voice.is_muted}
          on.click={voice.toggle_mute()}
        >
          <Icon name={if voice.is_muted { icons.volume_x } else { icons.volume_2 }}/>
        </button>
      </div>
      <div class="letter" role="log">
        <h2>"Dear Aunt Hilda,"</h2>
        for at, line in reading.heard.lines key at {
          <MarkedLine
            id="marked-{at}"
            fact_id="against-{at}"
            line={line}
            known={reading.present.facts}
          />
        }
        if @ends_the_year { <Postscript/> }
      </div>
      <div class="ending">
        <div role="status">
          if reading.is_over {
            <Result outcome={@outcome} score={reading.heard.score()} par={reading.present.par}/>
          }
        </div>
        <Buttons is_over={reading.is_over} next_id={@next_id}/>
      </div>
    </div>
  </dialog.Dialog>
}

view Postscript() {
  <aside id="postscript">
    <p>
      "“I was a judge for thirty years, dear. I know exactly what you have and haven’t said, and I’ve not had such fun since I retired. Why do you think the presents are so dreadful?”"
    </p>
    <small>"You have won {progress.total_hearts} of the year’s {presents.size * 3} hearts."</small>
  </aside>
}

view Result(outcome: Outcome, score: Int, par: Int) {
  if outcome == :caught {
    <h3>"Caught in a lie"</h3>
    <p class="tally">"A note with a lie in it earns nothing."</p>
  } else {
    <h3>"She is {outcome.name} " <Hearts count={outcome.hearts}/></h3>
    <p class="tally">
      "{score.with_noun("point", "points")}. "
      if outcome != :overjoyed {
        "The next heart is at {score_for(outcome.hearts + 1, par)}."
      } else {
        "And not one lie."
      }
    </p>
  }
}

view Buttons(is_over: Bool, next_id: Text?) {
  fn move_on(id: Str) {
    recital.close()
    writing.open_present(id)
    Window.scroll_to("masthead")
  }

  // Skip is at the other end from the buttons that replace it, so a double click can't hit both.
  <div class="buttons" class.finished={is_over}>
    if not is_over {
      <button type="button" autofocus on.click={recital.skip_to_end()}>"Skip to the end"</button>
    } else {
      if next_id is some(id) {
        <button type="button" class="primary" on.click={move_on(id)}>"Next present"</button>
      }
      <button type="button" autofocus class.primary={next_id is none} on.click={recital.close()}>
        "Back to the fridge"
      </button>
    }
  </div>
}
