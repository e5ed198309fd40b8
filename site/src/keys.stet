// The nine melody keys, and the accent that they're played with.
import ./chanter
import ./fingering { Fingering, Hole }
import ./learning
import ./notes { Accent, Note }
import ./player
import ./touches

// These are physical keys, so they're in a row whatever the keyboard's layout.
const home_row: List<Text> = [
  "KeyA", "KeyS", "KeyD", "KeyF", "KeyG", "KeyH", "KeyJ", "KeyK", "KeyL",
]

pub fn number_of(note: Note) -> Int { Int(note) + 1 }

// A key on the number pad has the same code with Num Lock on or off.
pub fn note_for(code: Str) -> Note? {
  Note.all.first_where(note => {
    number = number_of(note)
    code == "Digit{number}" or code == "Numpad{number}" or code == home_row[Int(note)]
  })
}

pub view Keys() {
  <div id="keys" class="keys" role="group" aria-label="Melody keys">
    for note in Note.all {
      <Key note={note}/>
    }
  </div>
}

// A press arrives in just one of three ways:
// - A pointer plays the note as it goes down, and not at the click that follows.
// - While a finger that has scrolled is still down, a touch has no pointer, so its start plays.
// - A click with no pointer behind it comes from the keyboard. On the number pad only 1 to 9 play,
//   so its Enter mustn't click.
view Key(note: Note) {
  <button
    class="key plain"
    class.held={note == player.shown.last_note()}
    class.wanted={note == learning.wanted?.note}
    aria-label="Play {note.label}"
    on.pointerdown={if event.button == 0 { player.press(note, event.shift, event.time_stamp) }}
    on.touchstart={
      if touches.missed_pointer_down(event) is some(at) { player.press(note, false, at) }
    }
    on.click={if event.click_count == 0 { player.press(note, event.shift, event.time_stamp) }}
    on.keydown={if event.code == "NumpadEnter" { event.prevent_default() }}
  >
    <Flicks key={player.shown.entries.size} note={note}/>
    <span class="name">{note.label}</span>
    <Chart note={note}/>
    <kbd>"{number_of(note)}"</kbd>
  </button>
}

// A key flickers each time that the newest ornament passes through its note.
view Flicks(note: Note) {
  live graces: List<Note> = player.shown.entries.last()?.ornament.graces else []

  for i, grace in @graces key i {
    if grace == note {
      <span class="flick" style.animation-delay="{i * chanter.grace_ms}ms"></span>
    }
  }
}

// The top hand's four holes, with the bottom hand's below them.
view Chart(note: Note) {
  <svg class="chart" viewBox="0 0 48 24" aria-hidden="true">
    for hole in Hole.all {
      <circle
        class.open={Fingering { note }.is_open(hole)}
        cx={6 + Int(hole) % 4 * 12}
        cy={6 + Int(hole) / 4 * 12}
        r="4"
      />
    }
  </svg>
}

pub view Accents() {
  <div class="accents">
    <span id="accent-label">"Accent"</span>
    <div class="segmented" role="group" aria-labelledby="accent-label">
      for accent in Accent.all {
        <touches.Button
          aria-pressed={accent == player.accent}
          on.press={player.choose_accent(accent)}
        >
          {accent.label}
        </touches.Button>
      }
    </div>
    <small class="muted keyboard-only">
      "Play with "
      <kbd>"1"</kbd>
      " to "
      <kbd>"9"</kbd>
      " or the home row. Hold "
      <kbd>"Shift"</kbd>
      " for a heavy accent."
    </small>
  </div>
}
