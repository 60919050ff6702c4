.sheet {
  --lane-width: 0.9rem;
  --handle-width: 2rem;
  padding-bottom: 0.75rem;
  border-radius: var(--radius);
  outline: none;
  background: var(--paper);
  box-shadow: var(--lift);
}

/* A long chapter has hundreds of passages, and only those in view need laying out. */
.long :global(.passage) { content-visibility: auto; contain-intrinsic-height: auto 6rem }

.leaf + .leaf { border-top: 1px dashed var(--rule) }
.page-head { display: flex; padding-inline-start: var(--handle-width); overflow: clip }

.folio {
  margin: 0;
  padding-block: 0.9rem 0.2rem;
  font: 600 0.72rem var(--font-sans);
  letter-spacing: 0.12em;
  text-transform: uppercase;
  color: var(--primary-text);
}

/* The rows touch, in place of the package's cards, so that the threads are unbroken. */
.leaf :global(.sortable) { gap: 0; min-height: 2.2rem; margin: 0; padding: 0 }

.leaf :global(.sortable-row) {
  align-items: stretch;
  gap: 0;
  margin: 0;
  padding: 0;
  border: 0;
  border-radius: 0;
  background: var(--paper);
}

.leaf :global(.sortable-row:hover) { background: color-mix(in srgb, var(--desk) 45%, var(--paper)) }

.leaf :global(.sortable-handle) {
  flex: none;
  align-self: start;
  width: var(--handle-width);
  margin: 0.45rem 0 0;
}

@media (max-width: 44rem) {
  .sheet { --lane-width: 0.5rem }
}
