// The title, and the shelf from which a present is chosen.
import ../chosen
import ../presents/year { presents }
import ../progress
import ../writing
import ./hearts { Hearts }

const title = "Thank You for the Socks"

pub view Masthead() {
  <header id="masthead">
    <hgroup>
      <h1 aria-label={title}>
        for at, letter in title.chars.list() key at { <span aria-hidden="true">"{letter}"</span> }
      </h1>
      <p>"Delight your aunt without telling a single lie."</p>
    </hgroup>
    <nav aria-label="Presents">
      for present in presents {
        <button
          type="button"
          id="open-{present.id}"
          class="plain"
          title={present.name}
          aria-current={present.id == chosen.present.id}
          on.click={writing.open_present(present.id)}
        >
          <img src="/presents/{present.id}.svg" alt={present.name}/>
          <Hearts count={progress.hearts(present)}/>
        </button>
      }
    </nav>
  </header>
}
