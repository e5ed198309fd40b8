// The view behind the piper.

const stars = [
  (40, 70), (130, 24), (215, 96), (470, 30), (545, 72), (610, 18), (760, 52), (860, 26),
]

pub view Glen() {
  <svg viewBox="0 0 900 320" preserveAspectRatio="xMidYMax slice" aria-hidden="true">
    <defs>
      <linearGradient id="dusk" x2="0" y2="1">
        <stop offset="0" stop-color="#25305c"/>
        <stop offset="0.38" stop-color="#7b5283"/>
        <stop offset="0.62" stop-color="#e58d70"/>
        <stop offset="0.76" stop-color="#fbd08a"/>
      </linearGradient>
    </defs>
    <rect width="900" height="320" fill="url(#dusk)"/>
    for i, (x, y) in stars key i {
      <circle cx={x} cy={y} r="1.1" fill="#fff" opacity="0.7"/>
    }
    <circle cx="520" cy="205" r="30" fill="#fff0c4"/>
    <path
      fill="#80597f"
      d="M 0 170 L 60 135 L 105 160 L 150 148 L 260 205 L 400 190 L 500 226 L 590 196 L 660 140 L 720 170 L 790 128 L 900 180 V 260 H 0 Z"
    />
    <path
      fill="#52436b"
      d="M 0 205 Q 70 178 150 212 T 330 236 Q 470 246 570 232 Q 690 180 900 215 V 260 H 0 Z"
    />
    <rect y="246" width="900" height="74" fill="#bd8584"/>
    <path
      stroke="#ffe3ae"
      stroke-width="2"
      stroke-linecap="round"
      d="M 496 253 h 48 M 504 261 h 34 M 510 269 h 20"
    />
    <path
      fill="#33304f"
      d="M 10 258 q 14 -12 30 -13 v -32 h 5 v 4 h 5 v -4 h 5 v 4 h 5 v -4 h 5 v 18 h 20 v -7 l 5 -8 l 5 8 v 23 q 16 2 28 11 Z"
    />
    <path fill="#1d3135" d="M 0 292 Q 160 262 340 280 T 640 290 T 900 272 V 320 H 0 Z"/>
  </svg>
}
