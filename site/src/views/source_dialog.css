.amend { width: min(38rem, 100vw - 1rem); max-width: none; overflow-wrap: anywhere }
h2 { font: 600 1.2rem/1.35 var(--serif) }
form { max-width: none }
