.passage {
  display: grid;
  flex: 1;
  grid-template: "empty words tools" auto "margin note tools" 1fr / auto minmax(0, 1fr) auto;
  min-width: 0;
  padding-block: 0.5rem;
  overflow: clip;
  overflow-wrap: anywhere;
}

.passage > :global(.margin) { grid-area: margin }

.words { grid-area: words; margin: 0 0 0.15rem; font: 1.05rem/1.4 var(--serif) }

.words[data-setting="new_paragraph"]::before {
  content: "¶ " / "";
  color: var(--muted-foreground);
  opacity: 0.7;
}

.words[data-setting="heading"] { margin: 0; font-size: 1.5rem; font-weight: 600 }

.note { display: flex; grid-area: note; gap: 0.3rem; scroll-margin-block: 35vh }
.note:focus { border-radius: 3px; outline: 2px solid var(--rule); outline-offset: 2px }
.note-body { flex: 1; min-width: 0 }
.note-text { margin: 0; font: 0.98rem/1.6rem var(--serif); color: var(--muted-foreground) }
.note-number { flex: none; min-width: 1.2rem; font: 600 0.78rem/1.6rem var(--font-sans) }

.mark {
  padding: 0.1em;
  border-radius: 3px;
  background: color-mix(in srgb, var(--ink, var(--foreground)) 8%, transparent);
  color: var(--ink, var(--foreground));
  box-decoration-break: clone;
}

.mark[role="button"] { cursor: pointer }

.mark[role="button"]:hover, .mark.kin {
  background: color-mix(in srgb, var(--ink) 19%, transparent);
}

.mark.queried { --ink: var(--amber); background: var(--amber-wash) }

.mark.reworded {
  box-shadow: 0 0 0 1.5px var(--ink, var(--foreground));
  animation: reworded 1.6s ease-out;
}

@keyframes reworded {
  from { background: color-mix(in srgb, var(--ink, var(--foreground)) 45%, transparent) }
}

.tools { display: flex; grid-area: tools; align-self: start; padding-inline: 0.4rem; opacity: 0.55 }
.passage:hover .tools, .tools:focus-within { opacity: 1 }

@media (max-width: 44rem) {
  .passage {
    grid-template: "empty words" auto "margin note" 1fr "margin tools" auto / auto minmax(0, 1fr);
    padding-inline-end: 0.6rem;
  }

  .tools { justify-self: end; padding: 0; opacity: 0.8 }
}
