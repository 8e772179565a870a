.tape { container-type: inline-size; width: min(100%, 60rem) }
.strips { display: grid; gap: 0.3rem; background: none }

.strip {
  display: flex;
  min-width: 0;
  padding-right: 0.25rem;
  border-radius: 3px;
  background: var(--paper);
}

.labels, .cell { display: grid; grid-template: 1.3rem 1.3rem / 100%; place-items: center; padding-block: 0.2rem }

.labels {
  width: 2.25rem;
  color: var(--ink-faint);
  font-size: 0.65rem;
  font-weight: 700;
  text-transform: uppercase;
}

.cell { flex: 1 1 0; min-width: 0; border-left: 1px solid #2a160d1c }

/* The stripe tells a hit from a miss without relying on its color. */
.hit, .swatch { background: #f7c3b0; box-shadow: inset 0 -3px var(--caught) }

@media (forced-colors: active) {
  .hit, .swatch { padding-bottom: 0; border-bottom: 3px solid }
}

.seal, .swatch { width: 0.8rem; height: 0.8rem }
.seal { border: 3px double #7c4f0c; border-radius: 50%; background: #e6a92f }

.legend {
  display: flex;
  flex-wrap: wrap;
  justify-content: center;
  gap: 0 1rem;
  margin: 0.5rem 0 0;
  color: var(--faint);
  font-size: 0.8rem;
}

.legend > span { display: flex; align-items: center; gap: 0.35rem }

@container (min-width: 50rem) {
  .strips { grid-template-columns: calc(50% + 1rem) 1fr; gap: 0 }
  .strip:first-child { padding-right: 0; border-radius: 3px 0 0 3px }
  .strip:last-child { border-radius: 0 3px 3px 0 }
  .strip:last-child .labels { display: none }
}
