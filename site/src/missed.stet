// What a new synthesizer has to be told. It isn't made until the first breath, and may take a while
// to load, but the page sends its cues from the start.
import ./bag { Pressure }
import ./notes { Note }
import ./synth { Cue }

// Where the cues have left the pipe. It has no room for the notes on the way, so they can't be
// played late.
pub data Missed { note: Note = notes.opening, pressure: Pressure = 0, percent: Int = 0 }

pub fn Missed.add(edit self, cue: Cue) {
  match cue {
    :play(press) => @note = press.note
    :rest_on(note) => @note = note
    :pressure(pressure) => @pressure = pressure
    :volume(percent) => @percent = percent
  }
}

pub fn Missed.cues(self) -> List<Cue> { [:volume(@percent), :rest_on(@note), :pressure(@pressure)] }
