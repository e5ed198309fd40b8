// The tunes to choose from.
import ./player
import ./tunes { Tune }

pub view TuneList() {
  <section class="panel" aria-label="Tunes">
    <h2>"Tunes"</h2>
    <ul>
      for tune in tunes.book { <Row tune={tune}/> }
    </ul>
  </section>
}

view Row(tune: Tune) {
  <li class.current={player.lesson?.tune.title == tune.title}>
    <div><b>{tune.title}</b><small>{tune.about}</small></div>
    <button class="small" aria-label="Learn {tune.title}" on.click={learn(tune)}>"Learn"</button>
  </li>
}

// On a phone, this list is a long way below the keys.
fn learn(tune: Tune) {
  player.learn(tune)
  Window.scroll_into_view("stage")
}
