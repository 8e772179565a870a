// The box's eyes. Each mood's expression is in eyes.css.
import ../temper { Mood }

pub view Eyes(mood: Mood) {
  <g class="eyes mood-{mood.name}">
    <clipPath id="eyeball"><circle r="37"/></clipPath>
    <Eye x={296} side={1}/>
    <Eye x={424} side={-1}/>
  </g>
}

// The eyelids mirror each other, by `side`, but both pupils look the same way.
view Eye(x: Int, side: Int) {
  <g transform="translate({x} 348)">
    <circle class="rim" r="44"/>
    <g clip-path="url(#eyeball)">
      <circle class="white" r="38"/>
      <g class="pupil">
        <circle r="17"/>
        <circle class="white" cx="-6" cy="-4" r="4.5"/>
      </g>
      <g transform="scale({side} 1)">
        <circle class="eyelid lower" cy="100" r="100"/>
        <path class="eyelid upper" d="M -60 -90 h 120 v 84 q -60 18 -120 0 Z"/>
      </g>
    </g>
    <circle class="socket" r="37"/>
  </g>
}
