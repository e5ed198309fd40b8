// Bagpipes Never Rest: a Highland bagpipe that adds its own ornaments.
import ./keys
import ./player
import ./sheet

fn handle_key(event: KeyEvent) {
  if event.ctrl or event.meta or event.alt { return }
  note = keys.note_for(event.code) else return
  event.prevent_default()

  // A key that's held down is one long note.
  if not event.repeat { player.press(note, event.shift) }
}

view Page() {
  <main on.keydown={handle_key(event)}>
    <header class="masthead">
      <h1>"Bagpipes Never Rest"</h1>
      <p>"A pipe can't pause between notes, so it flicks a tiny one in between."</p>
    </header>
    <div class="instrument">
      <keys.Keys/>
      <keys.Accents/>
      <sheet.Sheet/>
    </div>
  </main>
}
