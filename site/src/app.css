.room {
  display: grid;
  grid-template: auto 1fr / minmax(0, 1fr);
  min-height: 100dvh;
  padding: 1rem clamp(0.75rem, 3vw, 2rem) 1.5rem;
  overflow-x: clip;
  background: #0e1c24 radial-gradient(ellipse at 50% 50%, #274a56, #0e1c24 80%) fixed;
}

header { display: flex; align-items: center; gap: 0.25rem; min-height: 2.5rem }
h1 { margin: 0 auto 0 0; font-size: clamp(1.1rem, 4.5vw, 1.5rem); font-style: italic }

.game {
  display: flex;
  flex-direction: column;
  align-items: center;
  justify-content: center;
  gap: 0.75rem;
}

.scoreboard {
  display: grid;
  grid-template-columns: 1fr 1.4fr 1fr;
  gap: 0;
  width: min(100%, 30rem);
  margin: 0;
  text-align: center;
}

dt { color: var(--faint); font-size: 0.75rem; letter-spacing: 0.14em; text-transform: uppercase }
dd { margin: 0; font: 700 1.75rem / 3.25rem var(--font-heading); font-variant-numeric: lining-nums tabular-nums }
dd small { color: var(--faint); font-size: 1rem; font-weight: 400 }
.points dd { font-size: 3.25rem; transition: color 200ms }
.earning dd { color: var(--glow) }

/* This has room for the instructions or the tape, so that the box doesn't move when it's woken. */
.desk { display: flex; flex-direction: column; align-items: center; gap: 0.4rem; width: 100%; min-height: 7.5rem }

/* The remembered games need more, and the box gives some up. */
.remembers .desk { min-height: 11.5rem }
.remembers { --stage-margin: 23.5rem }

.instructions {
  display: grid;
  grid-auto-flow: column;
  grid-auto-columns: 1fr;
  gap: 0.6rem 2.5rem;
  max-width: 58rem;
  margin: 0;
  padding: 0;
  color: var(--faint);
  list-style: none;
}

.instructions li { margin: 0 }
.instructions b { display: block; color: var(--glow); font: 700 1.2rem var(--font-heading) }

.best { margin: 0; font: italic 1.05rem / 1.3 var(--font-heading) }

.following { margin: 0; color: var(--faint); font-size: 0.875rem; text-align: center; text-wrap: balance }
.following b { color: var(--paper) }

@media (max-width: 54rem) {
  .desk { min-height: 14.5rem }
  .remembers .desk { min-height: 24rem }
  .instructions { grid-auto-flow: row; max-width: 28rem; padding-inline: 0.75rem; font-size: 0.95rem }
  .instructions b { display: inline; font-size: 1.1rem }
}

.open .desk { min-height: 0 }

/* Where there's room, the box slides aside for its notes, and stays in view while they're read. */
@media (min-width: 62rem) {
  .room.open { --slide: calc(50% + 1rem); grid-template-columns: repeat(2, minmax(0, 1fr)); column-gap: 2rem }
  .open header { grid-column: 1 / -1 }
  .open .game { position: sticky; top: 1rem; align-self: start; min-height: calc(100dvh - 5rem) }
}

@media (prefers-reduced-motion: no-preference) {
  .open .game { animation: make-room 700ms ease-in-out }
}

@keyframes make-room {
  from { translate: var(--slide, 0) }
}

/* A phone on its side has the box on the left, and everything else on the right. */
@media (orientation: landscape) and (max-height: 30rem) and (max-width: 62rem) {
  .room { padding-block: 0.25rem }
  .game { display: grid; grid-template-columns: repeat(2, minmax(0, 1fr)); align-content: start; align-items: start; row-gap: 0 }
  .game > :global(.stage) { grid-area: 1 / 1 / 3 }
}
