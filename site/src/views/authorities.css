.authorities {
  --row-background: var(--paper);
  --background: var(--paper);
  padding: 1rem 1.25rem 1.25rem;
  border-radius: var(--radius);
  background: var(--paper);
  box-shadow: var(--lift);
}

header {
  display: flex;
  flex-wrap: wrap;
  align-items: center;
  justify-content: space-between;
  gap: 0.5rem 1rem;
  margin-bottom: 0.75rem;
}

header p { margin: 0; font: 1.05rem var(--serif); color: var(--muted-foreground) }

.name {
  display: block;
  padding-inline-start: 0.7rem;
  border-inline-start: 3px solid var(--ink);
  font: 1.02rem/1.35 var(--serif);
  white-space: normal;
}

.pages { display: flex; flex-wrap: wrap; gap: 0.25rem }

.pages button {
  background: color-mix(in srgb, var(--ink) 11%, transparent);
  color: var(--ink);
  font-variant-numeric: tabular-nums;
  font-weight: 600;
}
