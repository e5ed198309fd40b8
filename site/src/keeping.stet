// Keeps the player's transcript for all of a tab's visits. Each tab has its own, as it has its own
// pipe.
import json { Json }
import storage
import widgets/toasts
import ./notes { Note }
import ./player
import ./transcript { Stroke, Transcript }

// Pipers strike in on E.
data Kept { opening: Note = :e, strokes: List<Stroke> = [] }
Kept is Json

live kept = storage.slot(
  "transcript",
  Kept {},
  area: :session,
  shows_notice: false,
  on.outside_change: take_up(),
)

// Another visit has saved a transcript. Storage that has only been erased or garbled has none.
fn take_up() {
  if @kept.found is not none { player.resume() }
}

// The browser keeps a visit alive for Back, and it doesn't hear of what's saved meanwhile.
pub fn look_again() { @kept.read_again() }

// The slot's own notice is fixed to the foot of the window, where it would cover the keys.
task warn_while_unsaved {
  run while @kept.has_failed

  _ = await toasts.show_with_button(
    "Your changes couldn't be saved on this device.",
    "OK",
    kind: :warning,
    duration: 0s,
  )
}

pub fn load() -> Transcript {
  Transcript.rewritten(@kept.value.opening, @kept.value.strokes)
}

pub fn save(written: Transcript) {
  @kept.set(Kept { opening: written.opening, strokes: written.strokes() })
}
