.row-buttons { display: inline-flex; gap: 0.25rem; }
.row-buttons button { margin-inline: 0; }

/* Every column of words wraps, so the table needn't scroll sideways. */
section :global(table) { min-width: 0 !important; }
section :global(td.wrap) { min-width: 7.5rem; overflow-wrap: anywhere; }
.badge { white-space: normal; }

/* The allergens need the gap that follows a number. On a narrower screen, the rows are cards. */
@media print, (width > 48rem) {
  section :global(:is(td, th):nth-child(5)) { padding-inline-start: 1rem; }
}
