@import "stet/look";

@palette { color: #c23a22; gray: warm }

:root {
  --font-heading: "Iowan Old Style", "Palatino Linotype", Georgia, "Liberation Serif", serif;
  --font-sans: "Helvetica Neue", "Segoe UI", Arial, system-ui, sans-serif;
  --paper: light-dark(#f8f3ea, #171312);
  --leaf: light-dark(#8fbb5c, #7da84e);
  --brine: light-dark(#8fc1dc, #4f87a6);
}

body { background: var(--paper); }
