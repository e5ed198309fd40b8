// Keeps the player's transcript through a reload. Each tab has its own, as it has its own pipe.
import json { Json }
import storage
import ./notes { Note }
import ./transcript { Stroke, Transcript }

// Pipers strike in on E.
data Kept { opening: Note = :e, strokes: List<Stroke> = [] }
Kept is Json

live kept = storage.slot("transcript", Kept {}, area: :session)

pub fn load() -> Transcript {
  Transcript.rewritten(@kept.value.opening, @kept.value.strokes)
}

pub fn save(written: Transcript) {
  @kept.set(Kept { opening: written.opening, strokes: written.strokes() })
}
