import ../rules/words { Word }

// Magnets are tinted by their part of speech, so that the tray is quick to search.
fn tint(word: Word) -> Literal {
  match word {
    :noun(_) | :particle(:i | :you | :it | :they | :them | :everyone | :nobody) => "#ffffff"
    :verb(_, _) | :particle(:am | :is | :are | :have | :has | :do | :does | :will | :cannot) =>
      "#ffeeb8"
    :adjective(_) => "#ffd9dc"
    :particle(:not | :never | :often | :always | :quite | :very | :much | :dearly | :enough) =>
      "#d8e6ff"
    :particle(_) => "#ece6dc"
  }
}

pub view Magnet(word: Word, ...button) {
  <button type="button" class="magnet" style.background-color={tint(word)} ...>
    {word.text()}
  </button>
}
