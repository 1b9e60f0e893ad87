.trails { display: grid; gap: 0.5rem; margin: 0; padding: 0; list-style: none; font-size: 0.85rem; }
li {
  display: grid;
  margin: 0;
  padding-left: 0.7rem;
  border-left: 3px solid var(--primary);
  overflow-wrap: anywhere;
}
li:has(small) { border-color: var(--brine); }
small { color: var(--muted-foreground); font-style: italic; }
