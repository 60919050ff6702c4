.sidebar { display: grid; align-content: start; gap: 1.4rem; font-size: 0.875rem }

h2 {
  margin: 0 0 0.4rem;
  font: 600 0.72rem/1.6 var(--font-sans);
  letter-spacing: 0.12em;
  text-transform: uppercase;
  color: var(--muted-foreground);
}

.badge { letter-spacing: 0 }
.quiet { margin: 0; color: var(--muted-foreground) }
ul { margin: 0; padding: 0; list-style: none }
li { margin: 0; border-top: 1px solid var(--rule) }

.item { display: flex; justify-content: start; align-items: baseline; gap: 0.5rem; width: 100%; padding: 0.4rem 0.2rem; text-align: start }
.item:hover { background: var(--paper) }
.where { flex: none; min-width: 3.4rem; font-size: 0.78rem; font-weight: 600 }
.what { min-width: 0; font: 0.92rem/1.35 var(--serif); overflow-wrap: anywhere }

.doubt { padding: 0.1em 0.3em; border-radius: 3px; background: var(--amber-wash); color: var(--amber) }
del, ins { display: block; padding: 0; background: none }
del { color: var(--muted-foreground); text-decoration-color: color-mix(in srgb, currentColor 55%, transparent) }
ins { color: var(--ink, var(--foreground)); text-decoration: none }

@media (min-width: 62rem) {
  .sidebar { position: sticky; top: 1rem; max-height: calc(100dvh - 2rem); padding: 0.2rem; overflow: auto }
}
