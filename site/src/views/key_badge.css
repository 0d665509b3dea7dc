.key {
  min-width: 3.4rem;
  padding: 0.1rem 0.5rem;
  border: 1px solid var(--border);
  border-radius: 1rem;
  font-size: 0.85rem;
  text-align: center;
  white-space: nowrap;
}

.key i { opacity: 0.75 }
