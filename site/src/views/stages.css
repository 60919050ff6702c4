.stages {
  display: flex;
  flex-wrap: wrap;
  gap: 0.2rem 0.9rem;
  margin: 0;
  padding: 0.6rem 0;
  border-bottom: 1px solid var(--rule);
  list-style: none;
  color: var(--muted-foreground);
}

li { margin: 0; white-space: nowrap }
li:not(:last-child)::after { content: "→" / ""; margin-inline-start: 0.9rem; opacity: 0.55 }
b { font: 600 1.35rem/1 var(--serif); font-variant-numeric: lining-nums; color: var(--foreground) }
.open, .open b { color: var(--amber) }

@media (max-width: 58rem) {
  .stages {
    display: grid;
    grid-auto-columns: 1fr;
    grid-auto-flow: column;
    gap: 0.3rem;
    font-size: 0.7rem;
    line-height: 1.25;
  }

  li { white-space: normal }
  li:not(:last-child)::after { content: none }
  b { display: block }
}
