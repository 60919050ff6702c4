.exports { display: flex; flex-wrap: wrap; gap: 0.5rem; margin-bottom: 1rem }
.exports button { border: 1px solid var(--rule); background: var(--paper) }

.proofs {
  display: grid;
  grid-template-columns: repeat(auto-fill, minmax(min(100%, 28rem), 1fr));
  gap: 1.5rem;
}

.proof {
  display: flex;
  flex-direction: column;
  min-height: 38rem;
  padding: clamp(1.25rem, 4vw, 3rem) clamp(1.1rem, 4.5vw, 3.5rem) 1.25rem;
  background: var(--paper);
  box-shadow: var(--lift);
  font: 1.03rem/1.5 var(--serif);
  overflow-wrap: anywhere;
}

h2 { margin: 0.5rem 0 1.4rem; font: 600 1.45rem/1.25 var(--serif); text-align: center }
p { margin: 0 }
.body { flex: 1 }
.body p { text-align: justify; hyphens: auto }
.body p + p { text-indent: 1.5em }

.footnotes { margin-top: 1.5rem; font-size: 0.86rem; line-height: 1.4 }

.footnotes::before {
  content: "";
  display: block;
  width: 6rem;
  margin-bottom: 0.5rem;
  border-top: 1px solid;
}

.footnotes p { text-indent: 1.2em }
.flagged { background: var(--amber-wash); color: var(--amber) }

footer {
  margin-top: 1.25rem;
  font-size: 0.86rem;
  text-align: center;
  color: var(--muted-foreground);
}

h3 {
  margin: 0.9rem 0 0.25rem;
  font: 600 0.76rem var(--serif);
  letter-spacing: 0.12em;
  text-transform: uppercase;
}

dl { display: block; margin: 0; font-size: 0.95rem; line-height: 1.35 }
dl > div { display: flex; align-items: end; gap: 0.4em; margin-bottom: 0.3em; break-inside: avoid }
dd { max-width: 40%; margin: 0; text-align: end }

/* The dots run along the last line, and the words are painted over them. */
dt {
  flex: 1;
  padding-inline-start: 1.2em;
  background: radial-gradient(circle, currentColor 0.7px, transparent 1px)
    content-box right bottom 0.2em / 0.4em 0.3em repeat-x;
  color: inherit;
  font: inherit;
  text-indent: -1.2em;
}

dt span { padding-inline-end: 0.3em; background: var(--paper) }

@media print {
  .exports { display: none }
  .proofs { display: block }
  .proof { min-height: 0; padding: 0 1cm; box-shadow: none; font-size: 12pt }
  .proof + .proof { break-before: page }
  dt { print-color-adjust: exact }
}
