.notes {
  /* The table and the buttons take their colors from these. */
  --background: var(--paper);
  --secondary: #eadcbd;
  --muted-foreground: var(--ink-faint);
  --border: #2a160d26;

  display: grid;
  grid-template-columns: minmax(0, 1fr);
  gap: 1.75rem;
  width: min(100%, 40rem);
  margin: 1rem auto auto;
  padding: clamp(1rem, 3vw, 2rem);
  border-radius: 4px;
  background: var(--paper);
  color: var(--outline);
  box-shadow: 0 1rem 3rem #0007;
}

.notes :global(table), .notes :global(tr), .notes :global(th), .notes :global(td) { background: var(--paper) }
.notes :global(tr) { --row-background: var(--paper) }

/* On a phone the table is set tighter, so that all four columns fit without scrolling. */
@media (max-width: 30rem) {
  .notes :global(th), .notes :global(td) { min-width: 0; padding-inline: 0; font-size: 0.9rem; line-height: 1.3 }
  .notes :global(thead th), .notes :global(tbody small) { font-size: 0.8rem }
  .notes :global(tbody i) { display: block; text-wrap: balance }
  .notes :global(.table-sort) { gap: 0.1rem; margin-inline: 0; padding-inline: 0.25rem 0 }
}

header { display: grid; gap: 0.75rem }
h2, h3, p { margin: 0 }
h2, h3 { font-family: var(--font-heading) }
h2 { font-size: clamp(1.75rem, 3vw, 2.4rem); line-height: 1.1 }
h3 { font-size: 1.35rem }
strong { color: var(--caught) }
.explanation { margin: 0.2rem 0 0.75rem; color: var(--ink-faint); font-size: 0.875rem }

/* Its times are in notes.stet, which ignores clicks until it's over. */
@media (prefers-reduced-motion: no-preference) {
  .notes { animation: arrive ease-out backwards }
}

@keyframes arrive {
  from { opacity: 0; translate: 0 2rem }
}
