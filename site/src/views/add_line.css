.add-line > :global(:first-child) { flex: 1 1 16rem; width: auto; }
