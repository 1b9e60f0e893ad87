.plan {
  display: flex;
  flex-wrap: wrap;
  align-items: center;
  justify-content: space-between;
  gap: 1rem 1.25rem;
}
.fields { display: flex; flex-wrap: wrap; align-items: end; gap: 0.6rem; }
input { width: 5.5rem; }
select { width: 9rem; }

.totals { display: flex; flex-wrap: wrap; gap: 0.75rem 2rem; margin: 0; }
.totals > div { position: relative; }
[data-sign]::before {
  content: attr(data-sign);
  position: absolute;
  top: 1.25rem;
  left: -1.35rem;
  font-size: 1.25rem;
  color: var(--muted-foreground);
}
dd { margin: 0; font: 600 1.6rem/1.3 var(--font-heading); }
dt, dd.note { font: 0.78rem/1.5 var(--font-sans); color: var(--muted-foreground); }
dd.note { overflow-wrap: anywhere; }
.finished { color: var(--primary-text); }

.unweighed { display: block; overflow-wrap: anywhere; }
.unweighed ul { columns: 18rem; margin: 0.35rem 0 0; }

@media screen and (max-width: 44rem) {
  .segmented { display: flex; width: 100%; }
  .segmented > * { flex: 1; }
  .totals { flex-direction: column; padding-left: 1.5rem; }
}
