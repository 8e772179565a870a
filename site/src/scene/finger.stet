// The mechanical finger. It's drawn with its tip at twelve o'clock, and then turned into place.
import ./pose { finger_radius, hinge_y, pivot_x, pivot_y }

// A bone lies between two joints, which are given in degrees behind the tip.
data Bone { key front: Int, back: Int, thickness: F64 }

const bones: List<Bone> = [
  Bone { front: 84, back: 122, thickness: 30.0 },
  Bone { front: 52, back: 84, thickness: 46.0 },
  Bone { front: 23, back: 52, thickness: 42.0 },
  Bone { front: 0, back: 23, thickness: 37.0 },
]

pub view Finger(degrees: F64) {
  // The finger is longer than the box is deep, so what's inside is cut off.
  <clipPath id="above-box"><rect width="720" height={hinge_y}/></clipPath>
  <g clip-path="url(#above-box)">
    <g transform="translate({pivot_x} {pivot_y})">
      <g class="finger" transform="rotate({90.0 - degrees})">
        for bone in bones { <Segment bone={bone}/> }
      </g>
    </g>
  </g>
}

view Segment(bone: Bone) {
  half_span = (F64(bone.back - bone.front) / 2.0).to_radians()
  half_length = finger_radius * half_span.sin()
  radius = bone.thickness / 2.0

  <g transform="rotate({F64(bone.front + bone.back) / 2.0}) translate(0 {-finger_radius * half_span.cos()})">
    <rect
      class="bone"
      x={-half_length - radius}
      y={-radius}
      width={2.0 * (half_length + radius)}
      height={bone.thickness}
      rx={radius}
    />
    if bone.front == 0 {
      <path
        class="nail"
        d="M {-half_length - 17.0} -11 q 4 -10 17 -10 h 14 q 6 0 5 7 q -1 8 -10 8 h -20 q -6 0 -6 -5 Z"
      />
    } else {
      <path
        class="crease"
        d="M -4 {6.0 - radius} q -5 {radius - 6.0} 0 {bone.thickness - 12.0} M 5 {6.0 - radius} q -5 {radius - 6.0} 0 {bone.thickness - 12.0}"
      />
    }
    <circle class="knuckle" cx={half_length} r={radius * 0.58}/>
    <path class="crease" d="M {half_length - 4.0} -4 l 8 8"/>
  </g>
}
