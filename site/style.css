@import "stet/look";

@palette { color: #b8352b; gray: warm }

/* Each view's own styles are in the sheet beside its file. */
:root {
  --font-heading: "Iowan Old Style", "Palatino Linotype", Palatino, Georgia, "Liberation Serif", serif;
  --font-size: 1rem;
  --paper: #f6ecd6;
  --outline: #2a160d;
  --faint: #a5bac2;
  --glow: #ffd77a;
  --ink-faint: #6b5744;
  --caught: #b8352b;

  /* The room is dark, and anything on paper is light. */
  --short: light-dark(#0a7068, #63dccf);
  --long: light-dark(#5b3cb0, #c4adff);
}
