.edit { width: min(42rem, 100vw - 1rem); max-width: none }
h2 { font: 600 1.5rem var(--serif) }
form { max-width: none }
textarea { min-height: 3.5rem; font: 1.02rem/1.45 var(--serif) }

.preview { padding: 0.6rem 0.9rem; border-radius: var(--radius); background: var(--desk) }

h3 {
  margin: 0;
  font: 600 0.72rem/1.6 var(--font-sans);
  letter-spacing: 0.12em;
  text-transform: uppercase;
  color: var(--muted-foreground);
}

ol { margin: 0; padding-inline-start: 1.3rem; font: 0.98rem/1.45 var(--serif) }
.doubt { color: var(--amber) }
