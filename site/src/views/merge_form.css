.merge { display: grid; gap: 0.75rem; margin-top: 1rem; padding-top: 1rem; border-top: 1px solid var(--rule) }
form { max-width: none }
p { margin: 0 }
.wording { font: 1rem/1.35 var(--serif) }
