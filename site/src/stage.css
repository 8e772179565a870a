.stage {
  position: relative;
  container-type: inline-size;
  width: min(100%, max(24rem, (100dvh - var(--stage-margin, 20rem)) * 1.42));
}

/* The open lid and the cards stand above the top of the picture. */
.open { margin-top: min(3.5rem, 8%) }

button {
  display: block;
  width: 100%;
  padding: 0;
  background: none;
  outline: none;
  cursor: pointer;
  touch-action: manipulation;
  user-select: none;
  -webkit-tap-highlight-color: transparent;
}

button[aria-disabled="true"] { opacity: 1; cursor: default }

/* The focus ring goes round the switch's knob, since one round the whole picture would spoil it. */
button:focus-visible { --focus-ring: var(--glow) }

/* A tap on the remark is a tap on the box. */
button::before { content: ""; position: absolute; inset: 0 }

/* A remark may use the empty top of the picture. If the longest needs more, the box starts lower. */
.speech {
  --headroom: 10cqw;

  display: grid;
  align-content: start;
  box-sizing: border-box;
  min-height: var(--headroom);
  margin-bottom: calc(-1 * var(--headroom));
  padding: 0.7cqw 5% 0 0;
  font: italic max(0.95rem, 3.2cqw) / 1.25 var(--font-heading);
  pointer-events: none;
}

.speech::before { content: attr(data-longest); visibility: hidden }
.speech::before, .remark { grid-area: 1 / 1; place-self: end; padding: 0.4em 0.9em }

.remark {
  position: relative;
  margin: 0;
  min-width: 4.5em;
  border-radius: 1em;
  background: var(--paper);
  color: var(--outline);
  text-align: center;
}

.remark::after {
  content: "";
  position: absolute;
  top: calc(100% - 1px);
  right: 1.6em;
  width: 0.9em;
  height: 0.8em;
  background: inherit;
  clip-path: polygon(15% 0, 100% 0, 0 100%);
}
