.row-buttons { display: inline-flex; gap: 0.25rem; }
.row-buttons button { margin-inline: 0; }
section :global(td.wrap) { overflow-wrap: anywhere; }

/* The allergens need the gap that follows a number. Narrower than this, the rows may be cards. */
@media (min-width: 52rem) {
  section :global(:is(td, th):nth-child(5)) { padding-inline-start: 1rem; }
}
