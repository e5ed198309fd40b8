import test_tabs { css, open_tab, wait }
import ./helpers { FakeSpeaker, letters, note_count, switch_ornaments }
import ./ornaments
import ./synth { Cue }

with test_tabs, Speaker = FakeSpeaker {}

const listen_to_tune = "Listen to Twinkle, Twinkle"
const stop_tune = "Stop Twinkle, Twinkle"

type Deed = press(Note) | breathe | stop | listen | clear | toggle_ornaments

// The notes that the synthesizer would sound for its latest press, from the note before it.
fn last_sounded(cues: [Cue]) -> List<Text> {
  var held = Note.e, sounded = List<Note>()
  for cue in cues {
    if cue is :rest_on(note) { held = note }
    if cue is :play(pressed) {
      sounded =
        [held] + ornaments.between(held, pressed.note, pressed.accent).graces + [pressed.note]
      held = pressed.note
    }
  }

  sounded.map(note => Text(note.label))
}

fn check_session(deeds: [Deed]) {
  tab = open_tab("/")
  tab.set_frame_rate(10)
  tab.press("space")
  var pressed = List<Text>()
  for deed in deeds {
    match deed {
      :press(note) => {
        tab.click("Play {note.label}")
        pressed.push(note.letter)
        expect letters(tab) == pressed.join(" ")
      }
      :breathe => tab.press("space")
      :stop => tab.press("escape")
      :listen => {
        tab.click(if tab.is_visible(stop_tune) { stop_tune } else { listen_to_tune })
        wait(1500ms)
      }
      :clear => if tab.is_visible("Clear") and tab.is_enabled("Clear") {
        tab.click("Clear")
        pressed.clear()
      }
      :toggle_ornaments => switch_ornaments(tab)
    }

    count = note_count(tab)
    if count > 0 and deed is :press(_) | :listen {
      tab.click(css("#entry-{count - 1}"))
      expect tab.texts(css(".steps button")) == last_sounded(Speaker.cues)
    }
  }
}

test "in any session, what's shown is what was pressed and what was sounded" (deeds: List<Deed>) {
  set_time_limit(120s)
  check_session(deeds[..min(deeds.size, 8)])
}

test "the sound and the transcript agree as the pipe changes hands" {
  check_session([:press(:b), :press(:high_g), :listen, :press(:high_g), :clear, :press(:c)])
}

test "they agree while the ornaments are removed too" {
  check_session([
    :toggle_ornaments, :press(:low_a), :listen, :press(:c), :toggle_ornaments, :listen,
  ])
}

test "a breath in the middle of a recital doesn't move the piper's fingers" {
  tab = open_tab("/")
  tab.click("Listen to Twinkle, Twinkle")
  wait(1500ms)
  tab.press("space")
  wait(480ms)
  expect last_sounded(Speaker.cues) == ["Low A", "E", "Low A"]
}
