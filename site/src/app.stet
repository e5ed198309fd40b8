// Bagpipes Never Rest: a Highland bagpipe that adds its own ornaments.
import widgets/toasts
import ./guide
import ./invitation
import ./keys
import ./player
import ./sheet
import ./slow_motion
import ./speaker { Speaker, WebAudio }
import ./stage
import ./tune_list
import ./volume
import ./wind

with Speaker = WebAudio {}

const squeeze_a_key = 5

fn handle_key(event: KeyEvent) {
  if event.ctrl or event.meta or event.alt { return }
  match event.code {
    "Space" => if not event.repeat { player.breathe() }
    "Escape" => player.stop()
    "ArrowLeft" => wind.set_squeeze(wind.squeeze - squeeze_a_key)
    "ArrowRight" => wind.set_squeeze(wind.squeeze + squeeze_a_key)
    else => {
      note = keys.note_for(event.code) else return

      // A key that's held down is one long note.
      if not event.repeat { player.press(note, event.shift) }
    }
  }

  event.prevent_default()
}

// Space is always a breath, so it mustn't also press whichever button was clicked last. Some
// browsers do that as the key comes up.
view Page() {
  <main
    class="dark"
    on.keydown={handle_key(event)}
    on.keyup={if event.code == "Space" { event.prevent_default() }}
  >
    <header class="masthead">
      <h1>"Bagpipes Never Rest"</h1>
      <p>"A pipe can't pause between notes, so it flicks a tiny one in between."</p>
      <volume.Volume/>
    </header>
    if speaker.is_unavailable {
      <p class="alert warning" role="alert">
        "This browser won't make the sound here. It needs Web Audio, and an https address."
      </p>
    }
    <invitation.Invitation/>
    <div class="instrument">
      <stage.Stage/>
      if player.lesson is some(lesson) { <guide.Guide lesson={lesson}/> } else { <keys.Accents/> }
      <keys.Keys/>
      <sheet.Sheet/>
    </div>
    <div class="lessons">
      <slow_motion.SlowMotion/>
      <tune_list.TuneList/>
    </div>
    <toasts.ToastList/>
  </main>
}
