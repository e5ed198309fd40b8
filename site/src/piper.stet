// The piper and his pipes. He's drawn as in a mirror, so his bag is on the left.
import ./bag { Bag, Squeeze }
import ./face { Face }
import ./fingering { Fingering, Hole }
import ./notes { Note }
import ./tuning

pub view Piper(pipe: Bag, squeeze: Squeeze, note: Note) {
  live fullness = F64(pipe.air) / F64(bag.capacity)
  live bag_top = (206.0 - 30.0 * @fullness).round_to(1)
  live elbow_x = 86.0 + 0.42 * F64(squeeze)

  <defs><Tartan/></defs>
  <Body/>
  <path class="sleeve" d="M 226 174 L {@elbow_x} 252"/>
  <Drones
    base={@bag_top + 12.0}
    droop={tuning.collapse(pipe.pressure)}
    is_humming={pipe.is_alive()}
  />
  <Face pipe={pipe}/>
  <path class="wood" stroke-width="8" d="M 222 {@bag_top + 16.0} L 262 132"/>
  <path class="ivory" stroke-width="5" d="M 258 140 L 264 128"/>
  <path class="bag" d={bag_outline(@elbow_x - 6.0, @bag_top, 264.0 + 32.0 * @fullness)}/>
  <path class="sleeve near" d="M {@elbow_x} 252 Q 186 298 250 240"/>
  <path class="sleeve near" d="M 322 178 L 356 250 L 312 274"/>
  <path class="hint" d="M {@elbow_x - 4.0} 247 l -6 6 l 6 6 m 14 -12 l 6 6 l -6 6"/>
  <Chanter note={note}/>
}

fn bag_outline(left: F64, top: F64, bottom: F64) -> Text {
  "M 278 188 C 250 {top + 18.0} 220 {top} 172 {top} C {left + 20.0} {top} {left} {top + 18.0} {left} 228"
    + " C {left} {bottom - 14.0} {left + 24.0} {bottom} 170 {bottom} C 236 {bottom} 240 222 280 208 Z"
}

view Tartan() {
  <pattern
    id="tartan"
    width="36"
    height="36"
    patternUnits="userSpaceOnUse"
    patternTransform="rotate(-14)"
  >
    <rect width="36" height="36" fill="#c2332b"/>
    <path d="M 0 9 h 36 M 9 0 v 36" stroke="#10362c" stroke-width="11" opacity="0.5"/>
    <path d="M 0 27 h 36 M 27 0 v 36" stroke="#1b2550" stroke-width="5" opacity="0.45"/>
    <path d="M 0 9 h 36 M 9 0 v 36" stroke="#f5d06b" opacity="0.8"/>
  </pattern>
}

view Body() {
  <path fill="url(#tartan)" d="M 214 286 H 330 L 338 320 H 206 Z"/>
  <path class="jacket" d="M 210 180 Q 212 156 246 150 H 294 Q 332 156 336 180 L 330 294 H 214 Z"/>
  <path fill="#f3ecdc" d="M 252 150 H 290 L 272 190 Z"/>
  <path d="M 214 290 H 330" stroke="#171310" stroke-width="11"/>
  for y in [205, 228, 251] {
    <circle cx="306" cy={y} r="3" fill="#d9dee2"/>
  }
}

// The drones sag off his shoulder when there's no pressure to hold them up.
view Drones(base: F64, droop: F64, is_humming: Bool) {
  <g transform="translate(176 {base}) rotate({(-20.0 - 16.0 * droop).round_to(1)})">
    <path class="cord" d="M -52 -96 Q -34 -74 -11 -104 Q 10 -80 27 -112 M -52 -96 q -14 8 -20 28"/>
    <circle cx="-72" cy="-66" r="4" fill="#f0bb52"/>
    <Drone x={-22} angle={-17} length={128} is_humming={is_humming}/>
    <Drone x={-2} angle={-5} length={132} is_humming={is_humming}/>
    <Drone x={18} angle={5} length={164} is_humming={is_humming}/>
  </g>
}

view Drone(x: Int, angle: Int, length: Int, is_humming: Bool) {
  <g transform="translate({x} 0) rotate({angle})">
    <path class="wood" stroke-width="7" d="M 0 10 V {-length}"/>
    <path class="wood" stroke-width="12" d="M 0 10 V -30 M 0 {-length / 2} v -18"/>
    <path class="wood" stroke-width="15" d="M 0 {-length} v 15"/>
    <path
      class="ivory"
      stroke-width="4"
      d="M -6 -35 h 12 M -7 {6 - length / 2} h 14 M -6 {-length - 5} h 12"
    />
    if is_humming {
      <path class="hum" d="M -9 {-length - 14} q 9 -8 18 0"/>
    }
  </g>
}

view Chanter(note: Note) {
  <g transform="translate(278 190) rotate(-4)">
    <path fill="#22160f" d="M -7 -2 H 7 L 4 24 L 7 118 H -7 L -4 24 Z"/>
    <path class="ivory" stroke-width="4" d="M -6 20 h 12 M -12 119 h 24"/>
    <ellipse class="skin" cx="-21" cy="46" rx="12" ry="15"/>
    <ellipse class="skin" cx="22" cy="85" rx="12" ry="17"/>
    for hole in Hole.all if hole != :thumb {
      is_top = Int(hole) < 4
      y = if is_top { 28 + 9 * Int(hole) } else { 38 + 8 * Int(hole) }
      lift = if Fingering { note }.is_open(hole) { 13 } else { 0 }
      <path
        class="finger"
        d={if is_top { "M -18 {y} H {3 - lift}" } else { "M 19 {y} H {lift - 3}" }}
      />
    }
  </g>
}
