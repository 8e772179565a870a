.habit-card { color-scheme: light }
.paper { fill: var(--paper); stroke: var(--outline); stroke-width: 2.5 }
.spring { fill: none; stroke: #b5c2cc; stroke-width: 2.5 }
.arrow { fill: none; stroke: var(--ink-faint); stroke-width: 2.5; stroke-linecap: round }
.short { fill: var(--short) }
.long { fill: var(--long) }

text { fill: var(--outline); font: italic 19px var(--font-heading); text-anchor: middle }
.betrayals { fill: var(--caught); font: 700 21px var(--font-heading) }

@media (prefers-reduced-motion: no-preference) {
  .popping {
    transform-origin: 450px 320px;
    animation: pop 550ms cubic-bezier(0.3, 1.6, 0.6, 1) backwards;
  }
}

@keyframes pop {
  from { scale: 0 }
}
