.stage {
  position: relative;
  container-type: inline-size;
  width: min(100%, max(24rem, (100dvh - var(--stage-margin, 20rem)) * 1.42));
}

/* The open lid and the cards stand above the top of the picture. */
.open { margin-top: min(3.5rem, 8%) }

button {
  display: block;
  width: 100%;
  padding: 0;
  background: none;
  outline: none;
  cursor: pointer;
  touch-action: manipulation;
  user-select: none;
  -webkit-tap-highlight-color: transparent;
}

button[aria-disabled="true"] { opacity: 1; cursor: default }

/* The focus ring goes round the switch's knob, since one round the whole picture would spoil it. */
button:focus-visible { --focus-ring: var(--glow) }

.remark {
  position: absolute;
  top: 1%;
  right: 5%;
  margin: 0;
  padding: 0.4em 0.9em;
  min-width: 4.5em;
  border-radius: 1em;
  background: var(--paper);
  color: var(--outline);
  font: italic max(0.95rem, 3.2cqw) / 1.25 var(--font-heading);
  text-align: center;
  pointer-events: none;
}

.remark::after {
  content: "";
  position: absolute;
  top: calc(100% - 1px);
  right: 1.6em;
  width: 0.9em;
  height: 0.8em;
  background: inherit;
  clip-path: polygon(15% 0, 100% 0, 0 100%);
}
