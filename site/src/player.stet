// The player's fingers: what a press does, and which transcript shows where they are.
import ./keeping
import ./learning
import ./notes { Accent, Note, Press }
import ./recital
import ./speaker { Speaker }
import ./wind

pub var accent = Accent.firm

// Whether the staff shows ornaments, and the piper plays them. The player's own keys always do.
pub var wants_ornaments = true

// The transcript of whoever played last, which ends on the note that the fingers are on.
pub live shown = recital.latest?.written else keeping.written

// Whether that's the player's own, and not the piper's.
pub live is_own_shown = recital.latest is none

pub fn choose_accent(chosen: Accent) { @accent = chosen }

pub fn toggle_ornaments() { @wants_ornaments = not @wants_ornaments }

pub fn press(note: Note, is_stressed: Bool, time_stamp: F64) {
  recital.hand_back()
  is_heard = wind.pipe.phase != :silent
  tunes_accent = learning.count_key(note, is_heard, time_stamp)
  pressed = Press { note, accent: if is_stressed { :heavy } else { tunes_accent else @accent } }
  keeping.write(pressed, is_heard)
  Speaker.send(:play(pressed))
}
