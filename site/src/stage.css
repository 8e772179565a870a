.stage {
  position: relative;
  container-type: inline-size;
  width: min(100%, max(24rem, (100dvh - 20rem) * 1.42));
}

button {
  display: block;
  width: 100%;
  padding: 0;
  background: none;
  outline: none;
  cursor: pointer;
  touch-action: manipulation;
  user-select: none;
  -webkit-tap-highlight-color: transparent;
}

/* The focus ring goes round the switch's knob, since one round the whole picture would spoil it. */
button:focus-visible { --focus-ring: var(--glow) }
