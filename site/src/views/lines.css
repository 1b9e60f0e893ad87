.lines :global(td:first-child) { width: 100%; min-width: 0; }
.name { display: flex; flex-wrap: wrap; align-items: center; gap: 0.15rem 0.5rem; }
.name > * { max-width: 100%; white-space: normal; overflow-wrap: anywhere; text-align: start; }
.name :global(svg) { margin-right: 0.35em; }
.name .badge { height: auto; }
.correct { margin-inline-start: auto; min-height: 1.5rem; font-size: 0.82rem; }
select { width: 5.5rem; }
input { width: 6rem; text-align: right; }

@media (max-width: 30rem) {
  .lines :global(:is(td, th)) { padding-inline: 0.15rem; }
  .correct { width: 100%; justify-content: start; }
  select, input { width: 5rem; padding-inline-start: 0.35rem; }
}
