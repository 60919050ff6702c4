.paste { width: min(58rem, 100vw - 1rem); max-width: none }
h2 { font: 600 1.5rem var(--serif) }
form { max-width: none }

.halves { display: grid; grid-template-columns: minmax(0, 1fr) 14rem; gap: 1.25rem }
.zone { padding: 0; border: 0 }

textarea {
  width: 100%;
  height: min(24rem, 45dvh);
  max-height: none;
  field-sizing: fixed;
  font: 1rem/1.45 var(--serif);
}

.guide { display: block; margin: 0; font-size: 0.875rem }
dt { font-weight: 600; color: var(--foreground) }
dd { margin: 0 0 0.8rem; color: var(--muted-foreground) }

.verdict { min-height: 1.5rem; max-height: 7rem; overflow: auto }
.verdict p { margin: 0 }
.guess { color: var(--amber) }

footer { flex-wrap: wrap }
.sample { margin-inline-end: auto }

@media (max-width: 44rem) {
  .halves { grid-template-columns: minmax(0, 1fr) }
  textarea { height: 30dvh }
  dt, dd { display: inline }
  dt::after { content: ". " }
  dd::after { content: ""; display: block }
}
