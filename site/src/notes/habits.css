ol, li, h4, p { margin: 0; padding: 0 }

.finding, .total {
  display: grid;
  grid-template-columns: minmax(0, 1fr) 5rem;
  align-items: center;
  gap: 0.75rem;
  padding-block: 0.65rem;
  border-top: 1px solid #2a160d26;
}

h4, .total { font: 700 1.1rem / 1.25 var(--font-heading) }
.total { border-top: 3px double var(--ink-faint) }
.evidence, .hits { color: var(--ink-faint); font: 0.85rem / 1.4 var(--font-sans) }

.hits { text-align: right }
.hits b { display: block; color: var(--caught); font: 700 1.4rem / 1.1 var(--font-heading) }
.harmless b { color: inherit }

svg { display: block; width: 100%; height: auto; margin-top: 0.3rem; fill: #2a160d2e }
.bet { fill: none; stroke: var(--ink-faint) }
.won { fill: var(--caught); stroke: var(--caught) }
