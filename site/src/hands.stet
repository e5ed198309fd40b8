// A close view of two hands on the chanter.
import ./fingering { Fingering, Hole }

fn is_top(hole: Hole) -> Bool { Int(hole) < 4 }

fn y_of(hole: Hole) -> Int {
  28 + 28 * Int(hole) + (if is_top(hole) { 0 } else { 10 })
}

// The fingers that have just moved, since `before`, are lit.
pub view Hands(now: Fingering, before: Fingering) {
  <svg viewBox="0 0 260 262" role="img" aria-label="The fingers on {now.note.label}">
    <Finger hole={:thumb} now={now} before={before}/>
    <path class="chanter" d="M 118 0 H 142 L 149 252 H 111 Z"/>
    <rect class="ivory" x="100" y="251" width="60" height="9" rx="4"/>
    for hole in Hole.all {
      <circle
        class="hole"
        class.behind={hole == :thumb}
        class.speaking={hole.note == now.note}
        cx="130"
        cy={y_of(hole)}
        r="7"
      />
    }
    for hole in Hole.all if hole != :thumb {
      <Finger hole={hole} now={now} before={before}/>
    }
    <path class="palm" d="M 0 44 Q 24 10 56 17 Q 76 70 62 124 Q 26 136 0 108 Z"/>
    <path class="palm" d="M 260 158 Q 234 130 200 137 Q 188 192 202 246 Q 236 254 260 226 Z"/>
    <path class="sleeve" d="M 2 40 V 112 H -200 V 40 Z M 258 154 V 230 H 460 V 154 Z"/>
    <text x="154" y="32">"thumb, behind"</text>
    <text x="33" y="80" class="on-palm">"top"</text>
    <text x="227" y="196" class="on-palm">"bottom"</text>
  </svg>
}

// The bottom hand's fingers are the top hand's, mirrored.
view Finger(hole: Hole, now: Fingering, before: Fingering) {
  live place = if is_top(hole) {
    "translate(40 {y_of(hole)})"
  } else {
    "translate(220 {y_of(hole)}) scale(-1 1)"
  }

  <g transform={@place}>
    <g
      class="finger"
      class.lifted={now.is_open(hole)}
      class.moved={now.is_open(hole) != before.is_open(hole)}
      data-hole={hole.name}
    >
      <rect x="-6" y="-11" width="110" height="22" rx="11"/>
      <rect class="nail" x="86" y="-6" width="14" height="12" rx="5"/>
      <path d="M 46 -5 v 10 m 4 -9 v 8 M 72 -4 v 8"/>
    </g>
  </g>
}
