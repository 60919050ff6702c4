.source-card {
  margin-block: 0.5rem 0.2rem;
  padding: 0.6rem 0.5rem 0.7rem 0.9rem;
  border-inline-start: 3px solid var(--ink);
  border-radius: 0 var(--radius) var(--radius) 0;
  background: color-mix(in srgb, var(--ink) 7%, var(--paper));
  font: 0.875rem/1.5 var(--font-sans);
}

header { display: flex; align-items: start; justify-content: space-between; gap: 0.5rem }
p { margin: 0 }
.authority { margin-bottom: 0.25rem; font: 1.05rem/1.4 var(--serif); color: var(--ink) }
.given-way { color: var(--amber) }
.how { color: var(--muted-foreground) }

.trail { display: flex; flex-wrap: wrap; align-items: center; gap: 0.3rem; margin-top: 0.5rem }
.trail button { min-width: 1.9rem; padding-inline: 0.3rem; font-variant-numeric: tabular-nums }

.trail [aria-current="true"] {
  border-color: var(--ink);
  background: var(--ink);
  color: var(--paper);
}

.actions { display: flex; flex-wrap: wrap; gap: 0.4rem; margin-top: 0.5rem }
