// The tunes that come with the page, from easiest to hardest.
import ./notation { TimedNote, Length }

pub data Tune { key title: Text, about: Text, phrases: List<List<TimedNote>>, pulse: Pulse }

// The drum's beat. If it isn't kept, the drum stops after the count. A tune with a pickup begins
// that long before the beat.
pub data Pulse { ms: Length, is_kept: Bool = true, pickup_ms: Int = 0 }

// Phrases are numbered from 1.
pub type Part = whole | phrase(Int)

const march = Pulse { ms: 660, pickup_ms: 330 }

// Each line is a phrase.
pub const book: List<Tune> = [
  tune("Twinkle, Twinkle", "Nearly every note repeats", Pulse { ms: 480 }, 480, """
    .A1 A1 .e1 e1  .f1 f1 !e2
    .d1 d1 .c1 c1  .B1 B1 !A2
    .e1 e1 .d1 d1  .c1 c1 !B2
    .e1 e1 .d1 d1  .c1 c1 !B2
    .A1 A1 .e1 e1  .f1 f1 !e2
    .d1 d1 .c1 c1  .B1 B1 !A3
    """),
  tune("Ode to Joy", "One step at a time", Pulse { ms: 440 }, 220, """
    .c2 c2 .d2 e2  !e2 d2 .c2 B2
    .A2 A2 .B2 c2  !c3 B1 !B4
    .c2 c2 .d2 e2  !e2 d2 .c2 B2
    .A2 A2 .B2 c2  !B3 .A1 !A6
    """),
  tune("Amazing Grace", "Long notes, for a steady arm", Pulse { ms: 740 }, 370, """
    .A2  !d4 .f1 d1  !f4 .e2  !d4 .B2  .A4
    A2  !d4 .f1 d1  !f4 .e2  !a10
    f2  !a3 f1 a1 f1  !d4 .A2  .B3 d1 .d1 B1  .A4
    A2  !d4 .f1 d1  !f4 .e2  !d8
    """),
  tune("Scotland the Brave", "A march, with all the trimmings", march, 165, """
    .e2  .A4 !A3 B1 !c2 A2 !c2 e2  !a4 !a4 a2 e2 !c2 A2
    !d4 .f3 d1 !c2 e2 !c2 A2  !B4 !e4 e3 f1 .e1 d1 .c1 B1
    .A4 !A3 B1 !c2 A2 !c2 e2  !a4 !a4 a2 e2 !c2 A2
    !d4 .f3 d1 !c2 e2 !c2 A2  !B4 .A3 B1 !A8
    """),
]

fn tune(title: Str, about: Str, pulse: Pulse, unit_ms: Length, text: Str) -> Tune {
  phrases =
    text.lines().map(line => notation.read(line, unit_ms) else panic("{title} is misspelled"))
  Tune { title, about, phrases, pulse }
}

const notes_a_phrase = 8

// A player's tune doesn't say where its phrases end, or where its beats fall.
pub fn homemade(title: Str, notes: [TimedNote]) -> Tune {
  claim result.phrases.flat_map(phrase => phrase) == notes

  var phrases = List<List<TimedNote>>()
  for start in 0..notes.size by notes_a_phrase {
    phrases.push(notes[start..min(start + notes_a_phrase, notes.size)])
  }

  Tune { title, about: "", phrases, pulse: Pulse { ms: 500, is_kept: false } }
}

pub fn Tune.notes(self, part: Part) -> List<TimedNote> {
  match part {
    :whole => @phrases.flat_map(phrase => phrase)
    :phrase(number) => @phrases[number - 1]
  }
}
