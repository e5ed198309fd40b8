// The player's fingers: what they press, and the transcript of it.
import ./notes { Accent, Note, Press }
import ./transcript { Transcript }
import ./wind

// Pipers strike in on E.
pub var written = Transcript(:e)
pub var accent = Accent.firm

pub fn choose_accent(chosen: Accent) { @accent = chosen }

pub fn press(note: Note, is_stressed: Bool) {
  pressed = Press { note, accent: if is_stressed { :heavy } else { @accent } }
  @written.write(pressed, Clock.now().ms(), wind.pipe.phase != :silent)
}

// The fingers stay where they are, so the next ornament still suits the note that's sounding.
pub fn clear() { @written = Transcript(@written.last_note()) }
