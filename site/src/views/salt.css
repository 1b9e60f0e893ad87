.salt-figure { font: 600 2.6rem/1 var(--font-heading); }

.gauge {
  position: relative;
  height: 0.6rem;
  margin-bottom: 0.9rem;
  border-radius: 1rem;
  background: var(--border);
}
.gauge > * { position: absolute; }
.gauge span { top: 0.85rem; font-size: 0.7rem; color: var(--muted-foreground); }
.gauge span:last-child { right: 0; }
.band { height: 100%; background: var(--leaf); }
.needle {
  inset-block: -0.3rem;
  width: 4px;
  translate: -50%;
  border-radius: 2px;
  background: var(--foreground);
  transition: left 0.3s;
}

.target { display: flex; align-items: center; gap: 0.5rem; color: var(--muted-foreground); }
.target input { width: 4.2rem; text-align: right; }

.facts { display: grid; gap: 0.3rem; margin: 0; font-size: 0.85rem; }
.facts div { display: flex; justify-content: space-between; gap: 1rem; }
.facts dd { margin: 0; font-variant-numeric: tabular-nums; }
.sources div {
  padding-bottom: 0.3rem;
  background: linear-gradient(#e5683a 0 0) no-repeat bottom left;
}
