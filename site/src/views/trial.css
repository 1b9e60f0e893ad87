.heaps {
  display: flex;
  gap: 0.25rem 1rem;
  padding: 1rem;
  border-radius: var(--radius);
  background: var(--paper);
}
.heap { display: grid; flex: 1; align-content: start; gap: 0.3rem; }
small { color: var(--muted-foreground); }
strong { font: 600 1.6rem/1 var(--font-heading); }
.sign { align-self: center; font-size: 1.4rem; line-height: 1; color: var(--muted-foreground); }
.bar {
  display: flex;
  height: 0.9rem;
  overflow: hidden;
  border-radius: 3px;
  background: var(--border);
}
.bar > div { background: var(--matter); transition: width 0.3s; }

@media (max-width: 36rem) {
  .heaps { flex-direction: column; }
}
