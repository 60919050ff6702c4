.sheet { border-radius: var(--radius); background: var(--paper); box-shadow: var(--lift) }

.folio {
  margin: 0;
  padding: 0.6rem 1rem;
  font: 600 0.72rem var(--font-sans);
  letter-spacing: 0.12em;
  text-transform: uppercase;
  color: var(--muted-foreground);
}

/* The rows are ruled like a ledger, in place of the package's cards. */
.leaf :global(.sortable) { gap: 0; min-height: 2.2rem; margin: 0; padding: 0 }

.leaf :global(.sortable-row) {
  align-items: stretch;
  gap: 0;
  margin: 0;
  padding: 0 0 0 0.4rem;
  border: 0;
  border-radius: 0;
  background: var(--paper);
}

.leaf :global(.sortable-row:hover) { background: color-mix(in srgb, var(--desk) 45%, var(--paper)) }
.leaf :global(.sortable-handle) { align-self: start; margin: 0.55rem 0 0 }
