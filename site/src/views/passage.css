.passage { display: flex; flex: 1; min-width: 0 }
.matter { flex: 1; min-width: 0; padding-block: 0.55rem; overflow-wrap: anywhere }

.words { margin: 0 0 0.2rem; font: 1.05rem/1.45 var(--serif) }
.words.heading { margin: 0; font-size: 1.5rem; font-weight: 600 }

.note { display: flex; gap: 0.5rem; font: 0.98rem/1.6 var(--serif); scroll-margin-block: 30vh }
.note-text { margin: 0; color: var(--muted-foreground) }

.note-number {
  flex: none;
  min-width: 1.3rem;
  font: 600 0.78rem/2 var(--font-sans);
  color: var(--muted-foreground);
}

.mark {
  padding: 0.1em 0.15em;
  border-radius: 3px;
  background: color-mix(in srgb, var(--ink, var(--foreground)) 9%, transparent);
  color: var(--ink, var(--foreground));
  box-decoration-break: clone;
}

.mark.queried { --ink: var(--amber); background: var(--amber-wash) }

.mark.reworded { box-shadow: 0 0 0 1.5px var(--ink, var(--foreground)); animation: reworded 1.6s ease-out }

@keyframes reworded {
  from { background: color-mix(in srgb, var(--ink, var(--foreground)) 45%, transparent) }
}

.tools { display: flex; align-self: start; padding: 0.45rem 0.4rem; opacity: 0.4 }
.passage:hover .tools, .tools:focus-within { opacity: 1 }

@media (max-width: 44rem) {
  .tools { flex-direction: column; padding-inline: 0.1rem; opacity: 0.75 }
}
