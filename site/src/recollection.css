.recollection { display: flex; align-items: center; justify-content: center; gap: 0.4rem 1rem; margin-top: 0.3rem }

p { margin: 0; font: italic 1.05rem / 1.3 var(--font-heading) }

/* The games are printed on a scrap of the box's tape. */
ol { display: flex; margin: 0; padding: 0; border-radius: 3px; background: var(--paper); list-style: none }

li {
  margin: 0;
  padding: 0.25rem 0.5rem;
  color: var(--ink-faint);
  font-size: 0.75rem;
  line-height: 1.25;
  text-align: center;
}

li + li { border-left: 1px solid #2a160d26 }
b { display: block; color: var(--outline); font: 700 1rem / 1.2 var(--font-heading) }

/* On a phone it goes above the instructions, which this player has already read. */
@media (max-width: 54rem), (orientation: landscape) and (max-height: 30rem) and (max-width: 62rem) {
  .recollection { flex-direction: column; order: -1; margin: 0 0 0.5rem }
}
