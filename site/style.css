@import "stet/look";

@palette { color: #b8352b; gray: warm }

/* Each view's own styles are in the sheet beside its file. */
:root {
  --font-heading: "Iowan Old Style", "Palatino Linotype", Palatino, Georgia, "Liberation Serif", serif;
  --font-size: 1rem;
  --paper: #f6ecd6;
  --outline: #2a160d;
  --faint: #a5bac2;
  --glow: #ffd77a;
}
