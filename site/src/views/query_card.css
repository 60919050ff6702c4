.query-card {
  margin-block: 0.5rem 0.2rem;
  padding: 0.6rem 0.9rem 0.7rem;
  border-inline-start: 3px solid var(--amber);
  border-radius: 0 var(--radius) var(--radius) 0;
  background: var(--amber-wash);
  font: 0.875rem/1.5 var(--font-sans);
}

p { margin: 0 }
b { color: var(--amber) }
.shared { margin-top: 0.4rem }

.choices {
  display: flex;
  flex-direction: column;
  align-items: start;
  gap: 0.35rem;
  margin-top: 0.5rem;
}

.choice {
  height: auto;
  padding: 0.35rem 0.7rem;
  border: 1px solid color-mix(in srgb, var(--amber) 40%, transparent);
  background: var(--paper);
  font: 0.98rem/1.35 var(--serif);
  text-align: start;
  white-space: normal;
}

.choice:hover { border-color: var(--amber) }
.others { display: flex; flex-wrap: wrap; gap: 0.25rem; margin-top: 0.35rem }
