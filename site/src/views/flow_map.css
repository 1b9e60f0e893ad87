/* A map that's wider than the page starts at its right, where the product is. */
.scroller { overflow-x: auto; direction: rtl; }
.map {
  position: relative;
  min-width: var(--least-width);
  direction: ltr;
  font-size: 0.75rem;
  line-height: 1.25;
}
svg { position: absolute; inset: 0; width: 100%; height: 100%; }
path { fill: var(--tone); fill-opacity: 0.8; }
g, .node { transition: opacity 0.2s; }
.faded { opacity: 0.22; }

.tone-fresh { --tone: var(--leaf); }
.tone-salted { --tone: #eeb04a; }
.tone-salty { --tone: #e5683a; }
.tone-cured { --tone: light-dark(#96201a, #ff7d8a); }
.tone-bath { --tone: var(--brine); }
.tone-spill { --tone: light-dark(#c5bdb2, #6a625b); }

/* A node is the bar itself, and its labels hang off it. */
.node {
  position: absolute;
  width: 3px;
  min-height: 3px;
  translate: -50%;
  border-radius: 2px;
  background: var(--muted-foreground);
}
.node:has(.stage) { width: 6px; background: var(--foreground); }
.node > * {
  position: absolute;
  display: flex;
  gap: 0.4em;
  width: max-content;
  white-space: nowrap;
}
.node b { overflow: hidden; text-overflow: ellipsis; }
.node b + span { color: var(--muted-foreground); }

.bought { top: 50%; right: 8px; translate: 0 -50%; max-width: 150px; }
.bought b { font-weight: normal; }
.lost { top: calc(100% + 7px); left: 6px; color: var(--muted-foreground); }
.stage {
  bottom: calc(100% + 5px);
  left: 50%;
  translate: -50%;
  max-width: 180px;
  padding: 3px 8px;
  border: 1px solid var(--border);
  border-radius: 1em;
  background: var(--card);
  box-shadow: 0 1px 3px #0002;
  font: inherit;
  cursor: pointer;
}
.stage:hover { border-color: var(--primary); }

.legend {
  display: flex;
  flex-wrap: wrap;
  gap: 0.25rem 1rem;
  margin: 0;
  padding: 0;
  list-style: none;
  font-size: 0.75rem;
  color: var(--muted-foreground);
}
.legend li { display: flex; align-items: center; gap: 0.4em; margin: 0; }
.legend li::before {
  content: "";
  width: 1.4em;
  height: 0.7em;
  border-radius: 2px;
  background: var(--tone);
}

/* Paper can't scroll, so the map shrinks to fit. tan(atan2(a, b)) is how CSS divides two lengths. */
@media print {
  .scroller { container-type: inline-size; overflow: visible; padding-right: 1rem; }
  .map { zoom: min(1, tan(atan2(100cqw, var(--least-width)))); }

  /* This keeps a name with its weight where a tall map runs on to the next sheet. */
  .node { contain: size; }
  .map, .legend { print-color-adjust: exact; }
}
