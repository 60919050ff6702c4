.picker {
  display: flex;
  flex-wrap: wrap;
  gap: 0.2rem 0;
  max-height: 40dvh;
  padding: 0.4rem;
  overflow: auto;
  border: 1px solid var(--rule);
  border-radius: var(--radius);
  background: var(--paper);
}

.word {
  max-width: 100%;
  padding: 0.2rem 0.22rem;
  border-radius: 0;
  font: 1.02rem/1.35 var(--serif);
  overflow-wrap: anywhere;
  white-space: normal;
}

.word:hover { background: var(--desk) }
.word:focus-visible { z-index: 1 }

.word[aria-pressed="true"] {
  background: color-mix(in srgb, var(--primary-text) 16%, transparent);
  box-shadow: inset 0 -2px var(--primary-text);
  color: var(--foreground);
}

small { color: var(--muted-foreground) }

@media (pointer: coarse) {
  .word { min-width: 2rem; padding-block: 0.5rem }
}
