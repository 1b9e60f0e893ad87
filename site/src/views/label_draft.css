.unlisted { display: block; overflow-wrap: anywhere; }
.unlisted ul { margin: 0.35rem 0 0; }

.pair {
  display: grid;
  grid-template-columns: repeat(auto-fit, minmax(min(28rem, 100%), 1fr));
  gap: 1rem;
}
section { display: flex; flex-direction: column; }
header { display: flex; align-items: start; justify-content: space-between; gap: 1rem; }

/* It stands for printed paper, so it's light in dark mode too. */
.sticker {
  display: flex;
  flex: 1;
  flex-direction: column;
  overflow: hidden;
  border: 2px solid #a92e18;
  border-radius: 0.75rem;
  background: #fffcf4;
  color: #231a16;
  overflow-wrap: anywhere;
  print-color-adjust: exact;
}
.sticker > * { margin: 0; padding: 0.65rem 1rem; }
.sticker h3 {
  background: #a92e18;
  color: #fffcf4;
  font: 600 1.25rem var(--font-heading);
  letter-spacing: 0.02em;
}
.ingredients { flex: 1; font-size: 1rem; line-height: 1.6; }
.contains { border-top: 1px solid #a92e18; background: #fbe7a8; font-weight: bold; }

.allergen { display: grid; gap: 0.5rem; padding-top: 0.85rem; border-top: 1px solid var(--border); }
.allergen h3 { text-transform: capitalize; }
