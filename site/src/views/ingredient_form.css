.hint { margin-block: -0.6rem 0; }
.makeup { display: grid; grid-template-columns: 1fr 1fr; gap: 1rem; }
.checklist {
  display: grid;
  grid-template-columns: repeat(auto-fill, minmax(6.25rem, 1fr));
  gap: 0.4rem;
  width: 100%;
}
