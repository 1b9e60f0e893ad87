.sheet { columns: 20rem; column-gap: 1rem; }
section {
  display: flex;
  flex-direction: column;
  gap: 0.5rem;
  margin-bottom: 1rem;
  break-inside: avoid;
}
h3 { font: 600 1.2rem var(--font-heading); }
hgroup p { white-space: pre-line; overflow-wrap: anywhere; }

.step-number {
  display: inline-grid;
  place-items: center;
  width: 1.6rem;
  height: 1.6rem;
  border-radius: 50%;
  background: var(--primary);
  color: var(--primary-foreground);
  font: 600 0.8rem var(--font-sans);
  vertical-align: 0.15em;
  print-color-adjust: exact;
}

.sum {
  display: flex;
  justify-content: space-between;
  gap: 0.4rem;
  padding: 0.5rem 0.75rem;
  border-radius: var(--radius);
  background: var(--paper);
  color: var(--muted-foreground);
  font-size: 0.8rem;
}
.sum b { display: block; color: var(--foreground); }
.expected-salt { margin: 0; padding-inline: 0.75rem; font-size: 0.9rem; }
