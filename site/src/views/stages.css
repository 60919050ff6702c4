.stages {
  display: flex;
  flex-wrap: wrap;
  gap: 0.2rem 0.9rem;
  margin: 0;
  padding: 0.6rem 0;
  border-block: 1px solid var(--rule);
  list-style: none;
  color: var(--muted-foreground);
}

li { margin: 0; white-space: nowrap }
li:not(:last-child)::after { content: "→" / ""; margin-inline-start: 0.9rem; opacity: 0.55 }
b { font: 600 1.35rem/1 var(--serif); font-variant-numeric: lining-nums; color: var(--foreground) }
.open, .open b { color: var(--amber) }

@media (max-width: 44rem) {
  .stages { font-size: 0.8rem }
  li:not(:last-child)::after { content: none }
  b { font-size: 1.05rem }
}
