rect, .needle { stroke: var(--outline); stroke-width: 2.5; stroke-linejoin: round }
.rim { fill: url(#brass) }
.needle { fill: #fffaf0; stroke-width: 2 }

.short { --tint: var(--short) }
.long { --tint: var(--long) }
.zone rect { fill: color-mix(in srgb, var(--tint) 14%, #17110e) }

.zone text {
  fill: var(--tint);
  font: 700 22px var(--font-sans);
  letter-spacing: 0.14em;
  text-anchor: middle;
  text-transform: uppercase;
}

.current rect { fill: var(--tint) }
.current text { fill: var(--outline) }
