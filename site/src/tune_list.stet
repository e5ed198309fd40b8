// The tunes to choose from.
import icons { Icon }
import ./learning
import ./recital
import ./tunes { Tune }

pub view TuneList() {
  <section class="panel" aria-label="Tunes">
    <h2>"Tunes"</h2>
    <ul>
      for tune in tunes.book { <Row tune={tune}/> }
    </ul>
  </section>
}

view Row(tune: Tune) {
  live is_playing = recital.playing == tune.title

  <li class.current={learning.lesson?.tune.title == tune.title}>
    <div><b>{tune.title}</b><small>{tune.about}</small></div>
    <button
      class="small icon"
      class.primary={@is_playing}
      aria-label="{if @is_playing { "Stop" } else { "Listen to" }} {tune.title}"
      on.click={if @is_playing { recital.stop() } else { listen(tune) }}
    >
      <Icon name={if @is_playing { icons.square } else { icons.play }}/>
    </button>
    <button class="small" aria-label="Learn {tune.title}" on.click={learning.begin(tune)}>
      "Learn"
    </button>
  </li>
}

fn listen(tune: Tune) {
  recital.start(tune)

  // On a phone, this list is a long way below the piper.
  Window.scroll_into_view("stage")
}
