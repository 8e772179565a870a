svg { display: block; width: 100%; height: auto; overflow: visible; pointer-events: none }

.outcome {
  fill: var(--glow);
  font: italic 700 28px var(--font-heading);
  text-anchor: middle;
}

.caught { fill: #ff9585 }

@media (prefers-reduced-motion: no-preference) {
  .outcome { animation: float-away 1200ms ease-out forwards }
}

@keyframes float-away {
  65% { opacity: 1 }
  to { opacity: 0; translate: 0 -22px }
}
