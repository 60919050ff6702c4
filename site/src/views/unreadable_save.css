/* It stays in sight, since a reload goes back to wherever the page was scrolled to. */
.unreadable {
  position: sticky;
  z-index: 5;
  bottom: 1rem;
  display: flex;
  flex-wrap: wrap;
  align-items: center;
  gap: 0.5rem 0.75rem;
  max-width: 42rem;
  margin: 1rem 0 0;
  padding: 0.55rem 0.9rem;
  border: 1px solid var(--amber);
  border-radius: var(--radius);
  box-shadow: var(--lift);
  background: var(--amber-wash);
  color: inherit;
}

p { flex: 1 1 20rem; margin: 0 }

@media print {
  .unreadable { display: none }
}
