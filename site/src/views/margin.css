.margin { position: relative; flex: none; width: calc(var(--lanes) * var(--lane-width) + 0.5rem) }

.strand {
  --knot-top: 0.8rem;
  position: absolute;
  inset-block: 0;
  inset-inline: calc((var(--lane) + 0.5) * var(--lane-width)) 0;
  transition: opacity 0.2s;
}

.faint { opacity: 0.16 }

/* The margin is only as tall as the note, so the lines overshoot and their row clips them. */
.up::before, .down::after {
  content: "";
  position: absolute;
  inset-inline-start: -1px;
  width: 2px;
  background: var(--ink);
}

.up::before { top: -200rem; height: calc(200rem + var(--knot-top)) }
.down::after { top: var(--knot-top); bottom: -2rem }

.knot {
  position: absolute;
  z-index: 1;
  inset-inline: 0 0.15rem;
  top: var(--knot-top);
  border-top: 1px dotted var(--ink);
}

.knot::before {
  content: "";
  position: absolute;
  inset-inline-start: 0;
  width: 0.68rem;
  aspect-ratio: 1;
  translate: -50% -54%;
  border: 2px solid var(--ink);
  border-radius: 50%;
  background: var(--paper);
}

.knot-full::before { background: var(--ink) }

@media (max-width: 44rem) {
  .knot::before { width: 0.5rem; border-width: 1.5px }
}
