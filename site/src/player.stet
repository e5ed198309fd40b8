// The player's fingers: what they press, and the transcript of it.
import ./notes { Accent, Note, Press }
import ./speaker { Speaker }
import ./transcript { Transcript }
import ./volume
import ./wind

// Pipers strike in on E.
pub var written = Transcript(:e)
pub var accent = Accent.firm

pub fn choose_accent(chosen: Accent) { @accent = chosen }

pub fn press(note: Note, is_stressed: Bool) {
  pressed = Press { note, accent: if is_stressed { :heavy } else { @accent } }
  @written.write(pressed, Clock.now().ms(), wind.pipe.phase != :silent)
  Speaker.send(:play(pressed))
}

// The synthesizer isn't made until the first breath, so it has to be told what it has missed.
pub fn breathe() {
  Speaker.wake()
  Speaker.send(:volume(volume.percent))
  Speaker.send(:rest_on(@written.last_note()))
  wind.breathe()
}

// The fingers stay where they are, so the next ornament still suits the note that's sounding.
pub fn clear() { @written = Transcript(@written.last_note()) }
