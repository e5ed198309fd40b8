// The notes that drift up from the chanter: each ornament's sparks, and then its melody note.
import ./notes { Note }
import ./transcript { Entry }

// Older ones have faded away by the time this many more have been played.
const most_in_air = 10

pub view Flurry(entries: [Entry]) {
  // Coming back to an old transcript shouldn't send its notes up again.
  var appeared_ms = Clock.now().ms()

  for i in max(entries.size - most_in_air, 0)..entries.size {
    entry = entries[i]
    if entry.is_heard and entry.at_ms >= @appeared_ms { <Notes key={entry.at_ms} entry={entry}/> }
  }
}

fn y_of(note: Note) -> Int { 290 - 7 * Int(note) }

view Notes(entry: Entry) {
  live x = 392 + 9 * entry.ornament.graces.size

  <g class="notes">
    for i, grace in entry.ornament.graces key i {
      <circle cx={380 + 9 * i} cy={y_of(grace)} r="3"/>
    }
    <ellipse cx={@x} cy={y_of(entry.press.note)} rx="8" ry="6"/>
    <path d="M {@x - 7} {y_of(entry.press.note)} v 26"/>
  </g>
}
