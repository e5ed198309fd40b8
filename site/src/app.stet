// Bagpipes Never Rest: a Highland bagpipe that adds its own ornaments.
import ./guide
import ./invitation
import ./keeping
import ./keys
import ./learning
import ./lesson_controls
import ./piping
import ./player
import ./practice
import ./recital
import ./sheet
import ./slow_motion
import ./speaker { Speaker, WebAudio }
import ./stage
import ./touches
import ./transcript { Transcript }
import ./tune_list
import ./verdicts
import ./volume
import ./wind

with Speaker = WebAudio {}

// Nothing writes a new note down but a key, or the piper in a recital. Undo and loading write old
// ones again.
claim never uses Transcript.write except [
  player.press,
  recital.perform,
  keeping.offer_undo,
  keeping.load,
]

// Nothing but the keyboard and the nine keys can press a note, and only the sheet's tools can
// clear.
claim never uses player.press except [handle_key, keys.Key]
claim never uses keeping.clear except [sheet.ShareAndClear]

// Only Clear offers Undo. Stopping an action counts as using it.
claim never uses keeping.offer_undo except [keeping.clear, keeping.withdraw_undo]

const squeeze_a_key = 5

fn handle_key(event: KeyEvent) {
  if event.ctrl or event.meta or event.alt { return }
  match event.code {
    "Space" => if not event.repeat { piping.breathe() }
    "Escape" => piping.stop()
    "ArrowLeft" => wind.set_squeeze(wind.squeeze - squeeze_a_key)
    "ArrowRight" => wind.set_squeeze(wind.squeeze + squeeze_a_key)
    else => {
      note = keys.note_for(event.code) else return

      // A key that's held down is one long note.
      if not event.repeat { player.press(note, event.shift, event.time_stamp) }
    }
  }

  event.prevent_default()
}

// Space is always a breath, so it mustn't also press whichever button was clicked last. Some
// browsers do that as the key comes up.
view Page() {
  <main
    class="dark"
    on.mount={touches.listen()}
    on.keydown={handle_key(event)}
    on.keyup={if event.code == "Space" { event.prevent_default() }}
  >
    <header class="masthead">
      <h1>"Bagpipes Never Rest"</h1>
      <p>"A pipe can't pause between notes, so it flicks a tiny one in between."</p>
      <volume.Volume/>
    </header>
    <invitation.Invitation/>
    <div class="instrument">
      <stage.Stage/>
      if learning.lesson is some(lesson) { <guide.Guide lesson={lesson}/> } else { <keys.Accents/> }
      <keys.Keys/>
      if learning.lesson is some(lesson) { <lesson_controls.LessonControls lesson={lesson}/> }
      if practice.finished is some(run) { <verdicts.Verdicts run={run}/> }
      <sheet.Sheet/>
    </div>
    <div class="lessons">
      <slow_motion.SlowMotion/>
      <tune_list.TuneList/>
    </div>
    <Primer/>
  </main>
}

view Primer() {
  <footer class="primer">
    <p>
      <b>"No rests. "</b>
      "The air never stops, so the same note twice would just be one long note. Press a key twice, and hear what keeps them apart."
    </p>
    <p>
      <b>"No louder or softer. "</b>
      "A piper stresses a note by decorating it. Try each key with a heavy accent, and then pick it in the transcript to watch the fingers."
    </p>
    <p>
      <b>"No hiding. "</b>
      "The drones hold their pitch while the melody bends. Ease your arm as you breathe, and squeeze as the bag empties."
    </p>
  </footer>
}
