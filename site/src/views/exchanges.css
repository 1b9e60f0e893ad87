.exchanges {
  display: grid;
  grid-template-columns: repeat(auto-fit, minmax(12rem, 1fr));
  gap: 0.75rem 1.25rem;
}
.exchange { display: flex; flex-wrap: wrap; gap: 0.35rem; }
.exchange b { width: 100%; font-weight: 500; }
select { width: 5.75rem; }
.input { flex: 1; width: 0; }
input { min-width: 0; text-align: right; }
output { padding-block: 0.4rem; font-weight: 600; }
