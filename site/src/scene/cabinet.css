.wood, .dark-wood, .plank, .brass, .steel, .knob {
  stroke: var(--outline);
  stroke-width: 2.5;
  stroke-linejoin: round;
}

.wood { fill: url(#wood) }
.dark-wood { fill: #4a2617 }
.plank { fill: #bd7647 }
.brass { fill: url(#brass) }
.steel { fill: url(#steel) }
.screw { fill: var(--outline) }
.shadow { fill: #000; opacity: 0.28 }
.grain { fill: none; stroke: #3d1d0f; stroke-width: 2; opacity: 0.2 }

.knob { fill: #e5483c }
.shine { fill: #fff; opacity: 0.6 }
.focus-ring { fill: none; stroke: var(--focus-ring, none); stroke-width: 2 }

.halo { fill: url(#halo); opacity: 0 }
.glass { fill: #ffffff14; stroke: #8fa6b2; stroke-width: 2 }
.filament { fill: none; stroke: #8fa6b2; stroke-width: 1.5; stroke-linejoin: round }
.lit .halo { opacity: 1 }
.lit .glass { fill: #ffeeb5; stroke: #fff8de }
.lit .filament { stroke: #ee8b1e }

/* The glow is slow, so that quick presses can't make the room strobe. */
.halo { transition: opacity 350ms }

@media (prefers-reduced-motion: no-preference) {
  .thrown { transition: rotate 600ms cubic-bezier(0.4, 1.4, 0.6, 1) }
}
