.recollection { display: flex; align-items: center; justify-content: center; gap: 0.4rem 1rem; margin-top: 0.3rem }

p { margin: 0; font: italic 1.05rem / 1.3 var(--font-heading) }

ol { display: flex; gap: 0.4rem; margin: 0; padding: 0; list-style: none }
li { display: grid; margin: 0 }

.entry { align-content: center; padding: 0.25rem 0.5rem; color: var(--faint); font-size: 0.75rem; line-height: 1.25; text-align: center }
b { display: block; color: var(--paper); font: 700 1rem / 1.2 var(--font-heading) }

/* A game that opens is a raised slip of the box's notepaper. One that doesn't is just words. */
button.entry {
  display: block;
  border: solid #c4ad7e;
  border-width: 1px 1px 3px;
  border-radius: 6px;
  background: var(--paper);
  color: var(--ink-faint);
  white-space: normal;
  cursor: pointer;
}

button.entry b { color: var(--outline) }
button.entry :global(svg) { display: inline; width: 1em; height: 1em; margin-right: -0.25em; color: var(--caught); stroke-width: 3.5; vertical-align: -0.15em }
button.entry:hover { background: #fffaf0 }
button.entry:active { translate: 0 1px }
button.entry:focus-visible { outline: 2px solid var(--glow); outline-offset: 2px }

/* On a phone it goes above the instructions, which this player has already read. */
@media (max-width: 54rem), (orientation: landscape) and (max-height: 30rem) and (max-width: 62rem) {
  .recollection { flex-direction: column; order: -1; margin: 0 0 0.5rem }

  /* A thumb that's aimed at a game mustn't land on "Forget me". */
  ol { margin-bottom: 0.4rem }
}

/* Three games still fit side by side on a small phone. */
@media (max-width: 24rem), (orientation: landscape) and (max-height: 30rem) and (max-width: 48rem) {
  ol { gap: 0.25rem }
  .entry { padding-inline: 0.3rem; font-size: 0.7rem }
}

@media (orientation: landscape) and (max-height: 30rem) and (max-width: 41rem) {
  .entry { padding-inline: 0.15rem }
  b { font-size: 0.875rem }
  button.entry :global(svg) { display: none }
}
