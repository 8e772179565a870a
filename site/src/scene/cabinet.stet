// The wooden box, and the bulb and the switch on top of it.
import ./pose { hinge_x, hinge_y }

const lever_off_degrees = -30.0
const lever_throw_degrees = 56.0

pub view Materials() {
  <defs>
    <linearGradient id="wood" x2="0" y2="1">
      <stop offset="0" stop-color="#a8623a"/>
      <stop offset="1" stop-color="#6f3a23"/>
    </linearGradient>
    <linearGradient id="brass" x2="0" y2="1">
      <stop offset="0" stop-color="#fbe3a1"/>
      <stop offset="0.45" stop-color="#e0ac4f"/>
      <stop offset="1" stop-color="#a36f28"/>
    </linearGradient>
    <linearGradient id="steel">
      <stop offset="0" stop-color="#f2f5f7"/>
      <stop offset="1" stop-color="#8494a1"/>
    </linearGradient>
    <radialGradient id="halo">
      <stop offset="0" stop-color="#ffd77a" stop-opacity="0.75"/>
      <stop offset="0.25" stop-color="#ffc25c" stop-opacity="0.28"/>
      <stop offset="0.6" stop-color="#ffb347" stop-opacity="0.08"/>
      <stop offset="1" stop-color="#ffb347" stop-opacity="0"/>
    </radialGradient>
  </defs>
}

pub view Body() {
  <ellipse class="shadow" cx="360" cy="507" rx="310" ry="13"/>
  for x in [128, 536] { <path class="dark-wood" d="M {x} 488 h 56 l -8 18 h -40 Z"/> }
  <rect class="wood" x="100" y="280" width="520" height="212" rx="12"/>
  <path
    class="grain"
    d="M 104 318 q 70 -9 130 2 t 150 -6 t 232 6 M 104 366 q 50 10 110 0 M 500 352 q 60 -12 116 2 M 510 392 q 50 12 106 -2 M 104 420 q 40 -10 90 0 M 104 468 q 120 16 260 10 t 252 -12 M 545 372 q 18 -9 36 0 q -18 9 -36 0"
  />
  <rect class="shadow" x="101" y="284" width="518" height="9"/>
  <Corner transform="translate(100 492)"/>
  <Corner transform="translate(620 492) scale(-1 1)"/>
  <rect class="plank" x="90" y="264" width="250" height="20" rx="5"/>
}

view Corner(...g) {
  <g ...>
    <path class="brass" d="M 0 -48 q 8 40 48 48 h -36 q -12 0 -12 -12 Z"/>
    <circle class="screw" cx="10" cy="-10" r="2.5"/>
  </g>
}

pub view Lid(degrees: F64, is_thrown: Bool) {
  <g transform="translate({hinge_x} {hinge_y})">
    <g class="lid" class.thrown={is_thrown} style.rotate="{degrees}deg">
      <rect class="plank" x="-282" y="-20" width="290" height="20" rx="5"/>
      <rect class="brass" x="-52" y="-14" width="52" height="9" rx="4"/>
    </g>
    <circle class="brass" cy="-3" r="11"/>
    <circle class="screw" cy="-3" r="3"/>
  </g>
}

pub view Bulb(is_lit: Bool) {
  <g class="bulb" class.lit={is_lit} transform="translate(138 264)">
    <circle class="halo" cy="-62" r="230"/>
    <path
      class="glass"
      d="M -12 -20 c 0 -16 -18 -22 -18 -44 a 30 30 0 0 1 60 0 c 0 22 -18 28 -18 44 Z"
    />
    <path class="filament" d="M -5 -22 l -6 -38 q 4 -12 7 0 q 4 -12 8 0 q 3 -12 7 0 l -6 38"/>
    <rect class="brass" x="-15" y="-23" width="30" height="15" rx="3"/>
    <rect class="brass" x="-22" y="-10" width="44" height="12" rx="3"/>
  </g>
}

// `lean` is 0 when the switch is off, and 1 when it's on.
pub view Lever(lean: F64) {
  <g transform="translate(250 256)">
    <g class="lever" transform="rotate({lever_off_degrees + lever_throw_degrees * lean})">
      <path class="steel" d="M -5 0 l -2 -66 h 14 l -2 66 Z"/>
      <circle class="focus-ring" cy="-72" r="23"/>
      <circle class="knob" cy="-72" r="16"/>
      <ellipse class="shine" cx="-5" cy="-78" rx="5" ry="3.5"/>
    </g>
    <path class="steel" d="M -20 2 a 20 18 0 0 1 40 0 Z"/>
    <rect class="brass" x="-36" y="0" width="72" height="10" rx="3"/>
  </g>
}
