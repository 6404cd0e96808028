import ../hand
import ../rules/words { Word }
import ../writing

// Magnets are tinted by their part of speech, so that the tray is quick to search.
fn tint(word: Word) -> Literal {
  match word {
    :noun(_) | :particle(:i | :you | :it | :they | :them | :everyone | :nobody) => "#ffffff"
    :verb(_, _) | :particle(:am | :is | :are | :have | :has | :do | :does | :will | :cannot) =>
      "#ffeeb8"
    :adjective(_) => "#ffd9dc"
    :particle(:not | :never | :often | :always | :quite | :very | :much | :dearly | :enough) =>
      "#d8e6ff"
    :particle(_) => "#ece6dc"
  }
}

pub view Magnet(word: Word, ...button) {
  <button type="button" class="magnet" style.background-color={tint(word)} ...>
    {word.text()}
  </button>
}

pub view MagnetInHand() {
  at = hand.held else return
  word = writing.magnets.tray.get(at) else return

  <div
    class="magnet in-hand"
    aria-hidden="true"
    style.background-color={tint(word)}
    style.left="{hand.pointer.x}px"
    style.top="{hand.pointer.y}px"
  >
    {word.text()}
  </div>
}
