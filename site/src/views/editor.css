.editor { display: grid; grid-template-columns: minmax(0, 1fr); align-items: start; gap: 1rem; }
.stage-form { --gap: 0.7rem; }
header { display: flex; align-items: center; gap: 1rem; }
h3 { margin-top: 0.75rem; font: 600 1.15rem var(--font-heading); }
h3 + .hint { margin-top: -0.55rem; }
textarea { min-height: 0; }

.title {
  flex: 1;
  min-width: 0;
  scroll-margin-block: 12rem 40vh;
  height: auto;
  padding: 0 0 0.15rem;
  border: 0;
  border-bottom: 1px dashed var(--input);
  border-radius: 0;
  background: none;
  font: 600 1.8rem var(--font-heading);
}

@media (min-width: 56rem) {
  .editor { grid-template-columns: 19.5rem minmax(0, 1fr); }
  .beside { position: sticky; top: 1rem; }
}

@media (width < 56rem) {
  .beside { display: contents; }
  .beside > :last-child { order: 1; }
}
