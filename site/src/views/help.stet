// The rules, and hints for the present in hand.
import icons { Icon }
import widgets/dialog
import ../chosen
import ../rules/wording { as_prose }

type Leaflet = hints | rules

pub view Help() {
  var shown: Leaflet? = none

  <div class="help">
    <button type="button" on.click={@shown = :hints}><Icon name={icons.lightbulb}/>"Hints"</button>
    <button type="button" on.click={@shown = :rules}><Icon name={icons.scale}/>"Rules"</button>
  </div>
  if @shown == Leaflet.hints {
    <Sheet title="Hints" on.close={@shown = none}><Hints/></Sheet>
  }
  if @shown == Leaflet.rules {
    <Sheet title="Rules" on.close={@shown = none}><Rules/></Sheet>
  }
}

view Sheet(title: Str, children: view(), on.close) {
  <dialog.Dialog class="leaflet" aria-label={title} on.close={on.close()}>
    <div class="heading">
      <h2>{title}</h2>
      <button type="button" class="ghost icon" aria-label="Close" on.click={on.close()}>
        <Icon name={icons.x}/>
      </button>
    </div>
    children()
  </dialog.Dialog>
}

view Hints() {
  for hope in chosen.present.hopes key hope.wish {
    <details>
      <summary>"To suggest {hope.wish}"</summary>
      <p>{hope.hint}</p>
    </details>
  }
  <details>
    <summary>"A whole note that earns three hearts"</summary>
    <p class="answer">{chosen.present.answer.map(line => "{as_prose(line)}.").join(" ")}</p>
  </details>
}

view Rules() {
  <ul>
    <li>
      <b>"Write up to four lines. "</b>
      "Each magnet can be used once. Tap one to add it or take it back, and move it by dragging or with the arrow keys. "
      "On a touch screen, hold a magnet for a moment to drag it."
    </li>
    <li>
      <b>"Change your mind. "</b>
      "The cross clears a line, and Undo brings it back, until you put a magnet on that line or reload the page. "
      "Undo needs the line’s words to be in the tray."
    </li>
    <li>
      <b>"Don’t lie. "</b>
      "A sentence is a lie only if it contradicts one of the listed facts, and one lie spoils the whole note."
    </li>
    <li>
      <b>"Do mislead. "</b>
      "She scores what she thinks you mean, from −3 to +3, and triples what she was hoping to hear about. Only your best compliment on each subject counts."
    </li>
    <li>
      <b>"Mind the degrees. "</b>
      "QUITE WARM claims more than WARM, and VERY WARM more still. OFTEN and ALWAYS claim more about what you do, but not about what you feel."
    </li>
    <li>
      <b>"Add a WHENEVER. "</b>
      "A clause such as WHENEVER I WEAR THEM may come first or last. "
      "Either way, WHENEVER can’t go with THANK, or with a comparison."
    </li>
    <li>
      <b>"Take care with SUCH. "</b>
      "In the past tense, as in I HAVE SEEN SUCH SOCKS, it means others like hers. "
      "Outside the past tense, only LIKE, LOVE, HATE and THANK (with its FOR) take an object with SUCH, and then it means hers. "
      "With any other verb, also after WHENEVER, she can’t tell whether it means hers, and returns the line."
    </li>
    <li>
      <b>"Know how she reads. "</b>
      "IT, THEY and THEM always mean the present. "
      "I LIKE IT MORE THAN YOU means “more than you do”. "
      "In a list of adjectives, NOT covers only the next one."
    </li>
    <li>
      <b>"Speak in general. "</b>
      "LIKE, LOVE or HATE can take SOCKS, CAKE, PERFUME, POEMS, BAGPIPES or SINGING without THE, YOUR or SUCH. "
      "I LOVE WARM SOCKS claims nothing about hers, but it’s worth one point at most either way, and is never tripled. "
      "She returns such a generality if it has a denial, ALWAYS, a comparison or WHENEVER."
    </li>
    <li>
      <b>"Join two sentences with AND. "</b>
      "They’re judged and scored as if on separate lines. "
      "But if she can’t read one of them the whole line is returned, and otherwise a lie in either makes it all a lie. "
      "A line can’t have both AND and WHENEVER."
    </li>
    <li>
      <b>"Try anything. "</b>
      "A sentence that she can’t read is returned without penalty, and you can post as many notes as you like."
    </li>
  </ul>
}
