@import "stet/look";

@palette { color: #c23a22; gray: warm }

:root {
  --font-heading: "Iowan Old Style", "Palatino Linotype", Georgia, "Liberation Serif", serif;
  --font-sans: "Helvetica Neue", "Segoe UI", Arial, system-ui, sans-serif;
  --paper: light-dark(#f8f3ea, #171312);
  --leaf: light-dark(#8fbb5c, #7da84e);
  --brine: light-dark(#8fc1dc, #4f87a6);
}

html, body { background: var(--paper); }
.page { max-width: 84rem; margin-inline: auto; padding: 1.25rem clamp(0.75rem, 2vw, 2rem) 4rem; }
.card {
  min-width: 0;
  padding: clamp(0.85rem, 2vw, 1.25rem);
  border: 1px solid var(--border);
  --gap: 0.85rem;
}
h2, h3 { overflow-wrap: anywhere; }
h2 { font-family: var(--font-heading); font-size: 1.4rem; }

.masthead {
  display: flex;
  flex-wrap: wrap;
  align-items: center;
  gap: 0.5rem 0.75rem;
  margin-bottom: 0.75rem;
}
.masthead hgroup { flex: 1 1 14rem; }
.masthead h1 { font-size: clamp(1.3rem, 4vw, 1.75rem); }

[role="tabpanel"] { padding: 0; }
.hint { font-size: 0.82rem; color: var(--muted-foreground); }
.with-aside {
  display: grid;
  grid-template-columns: minmax(0, 1fr) 19.5rem;
  align-items: start;
  gap: 1rem;
}

/* A question has a line for each ingredient that it names. */
dialog p { white-space: pre-line; overflow-wrap: anywhere; }

#map { scroll-margin-top: 1rem; }

.allergen-buttons { display: flex; flex-wrap: wrap; gap: 0.35rem; }
.allergen-buttons button { border-radius: 1rem; }
.allergen-buttons [aria-pressed="true"] {
  background: var(--primary);
  color: var(--primary-foreground);
}

@media (max-width: 62rem) {
  .with-aside { grid-template-columns: minmax(0, 1fr); }
}

.matter-water { --matter: var(--brine); }
.matter-salt { --matter: #e5683a; }
.matter-solids { --matter: var(--leaf); }
.matter::before {
  content: "";
  display: inline-block;
  width: 0.7em;
  height: 0.7em;
  margin-right: 0.4em;
  border-radius: 2px;
  background: var(--matter);
}

.dense :is(td, th) { height: auto; padding-block: 0.35rem; }

@media print {
  html, body { background: none; }
  .page { padding: 0; }
  .no-print { display: none !important; }

  /* A table can't scroll on paper, so a long name has to break. */
  .dense td.wrap { overflow-wrap: anywhere; }
}
