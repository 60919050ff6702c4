.caution {
  margin: 0 0 1rem;
  padding: 0.55rem 0.9rem;
  border-inline-start: 3px solid var(--amber);
  border-radius: 0 var(--radius) var(--radius) 0;
  background: var(--amber-wash);
}
