.sheet { border-radius: var(--radius); background: var(--paper); box-shadow: var(--lift) }

.folio {
  margin: 0;
  padding: 0.6rem 1rem;
  font: 600 0.72rem var(--font-sans);
  letter-spacing: 0.12em;
  text-transform: uppercase;
  color: var(--muted-foreground);
}
