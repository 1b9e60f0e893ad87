.measurements {
  display: flex;
  flex-wrap: wrap;
  gap: 0.5rem 1rem;
  padding: 0.75rem 1rem;
  border-radius: var(--radius);
  background: var(--paper);
}
.measurements label { flex: 1 1 6rem; max-width: 12rem; }
.measurements input { width: 100%; text-align: right; }
.hint { width: 100%; }
