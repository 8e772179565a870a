.rim, .socket, .eyelid { stroke: var(--outline); stroke-width: 2.5 }
.rim { fill: url(#brass) }
.socket { fill: none }
.white { fill: #fffaf0 }

.pupil, .eyelid { transition: transform 140ms ease-out }
.pupil { fill: #1d1712; transform: var(--gaze, none) }
.eyelid { fill: #c98552; stroke-width: 3.5 }
.upper { transform: translateY(var(--upper)) rotate(var(--frown, 0deg)) }
.lower { transform: translateY(var(--lower, 42px)) }

.mood-asleep { --upper: 12px; --lower: 0px }
.mood-groggy { --upper: -3px; --lower: 24px; --frown: -5deg; --gaze: translate(0, 5px) }
.mood-watchful { --upper: -23px; --lower: 27px; --frown: 15deg; --gaze: translate(-13px, -9px) }
.mood-smug { --upper: -19px; --lower: 5px; --frown: 7deg; --gaze: translate(0, -4px) }
.mood-startled { --upper: -46px; --gaze: scale(0.5) }
.mood-sulking { --upper: -13px; --frown: -17deg; --gaze: translate(12px, 12px) }
