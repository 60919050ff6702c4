.sidebar { display: grid; align-content: start; gap: 1.2rem; font-size: 0.875rem }

h2 {
  margin: 0 0 0.4rem;
  font: 600 0.72rem/1.6 var(--font-sans);
  letter-spacing: 0.12em;
  text-transform: uppercase;
  color: var(--muted-foreground);
}

.legend p { margin: 0; font: 1rem/1.35 var(--serif) }

.legend .key {
  display: flex;
  align-items: center;
  gap: 0.9rem;
  margin-top: 0.5rem;
  font: 0.78rem var(--font-sans);
  color: var(--muted-foreground);
}

.in-full::before, .short::before {
  content: "";
  display: inline-block;
  width: 0.68rem;
  aspect-ratio: 1;
  margin-inline-end: 0.3rem;
  border: 2px solid;
  border-radius: 50%;
  vertical-align: -0.08em;
}

.in-full::before { background: currentColor }
.changed { padding: 0 0.3em; border-radius: 3px; box-shadow: 0 0 0 1.5px currentColor }

.badge { letter-spacing: 0 }
.quiet { margin: 0; color: var(--muted-foreground) }
ul { margin: 0; padding: 0; list-style: none }
.queries, .unread { max-height: 11.5rem; overflow: auto }
li { display: flex; align-items: center; margin: 0; border-top: 1px solid var(--rule) }

.item {
  display: flex;
  justify-content: start;
  align-items: baseline;
  gap: 0.5rem;
  flex: 1;
  min-width: 0;
  padding: 0.4rem 0.2rem;
  text-align: start;
}

.item:hover { background: var(--paper) }
.where { flex: none; min-width: 3.4rem; font-size: 0.78rem; font-weight: 600 }
.what { min-width: 0; font: 0.92rem/1.35 var(--serif); overflow-wrap: anywhere }

.doubt {
  padding: 0.1em 0.3em;
  border-radius: 3px;
  background: var(--amber-wash);
  color: var(--amber);
}

del, ins { display: block; padding: 0; background: none }

del {
  color: var(--muted-foreground);
  text-decoration-color: color-mix(in srgb, currentColor 55%, transparent);
}

ins { text-decoration: none }
.printed { color: var(--ink, var(--foreground)) }

.kept { max-height: 17rem; overflow: auto }
.kept small { display: block; font: 0.78rem/1.4 var(--font-sans); color: var(--amber) }
:is(.kept, .repairs) li { flex-wrap: wrap }
:is(.kept, .repairs) .item { flex-basis: 100% }
.choose { margin: 0 0 0.5rem; margin-inline-start: 4.1rem; border: 1px solid var(--rule) }
.choose:not(:hover) { background: var(--paper) }

@media (min-width: 62rem) {
  .sidebar {
    position: sticky;
    top: 4.6rem;
    max-height: calc(100dvh - 4.6rem);
    padding: 0.2rem 0.2rem 5rem;
    overflow: auto;
  }
}
