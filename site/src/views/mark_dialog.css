.marking { width: min(42rem, 100vw - 1rem); max-width: none }
h2 { font: 600 1.5rem var(--serif) }
form { max-width: none }
p { margin: 0; overflow-wrap: anywhere }

h3 {
  margin: 0;
  font: 600 0.72rem/1.6 var(--font-sans);
  letter-spacing: 0.12em;
  text-transform: uppercase;
  color: var(--muted-foreground);
}

.part { display: grid; grid-template-columns: minmax(0, 1fr); gap: 0.25rem }
.part header { display: flex; align-items: center; justify-content: space-between; margin: 0 }
.preview { padding: 0.6rem 0.9rem; border-radius: var(--radius); background: var(--desk) }
.authority { font: 1.05rem/1.45 var(--serif) }
.remarks { color: var(--muted-foreground); font-size: 0.875rem }
