// The biography of the animal that's being followed.
import browser
import icons { Icon }
import ../game
import ../words/biography
import ../words/names { name_of }

pub view Story() {
  live parts = biography.tell(game.tank, game.followed)

  <article class="panel story">
    <header>
      <h2>"The life of {name_of(game.followed)}"</h2>
      <button class="ghost small" on.click={download()}>
        <Icon name={icons.download}/>"Save as text"
      </button>
    </header>
    for part in @parts key part.title {
      <section><h3>{part.title}</h3><p>{part.text()}</p></section>
    }
  </article>
}

fn download() {
  text = biography.as_plain_text(game.tank, game.followed)
  Files.download(File([text], "The life of {name_of(game.followed)}.txt"))
}
