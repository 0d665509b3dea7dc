.chairs {
  display: grid;
  grid-template-columns: repeat(auto-fill, minmax(14rem, 1fr));
  align-items: start;
  gap: 0.6rem 0.9rem;
}

.chair { display: grid; gap: 0.2rem; min-width: 0 }
.chair :global(input) { flex: 1 1 3rem; width: 3rem; min-width: 0 }
.chair :global(.chip) { background: color-mix(in oklab, var(--group) 15%, var(--card)) }

.candidate {
  display: flex;
  flex: 1;
  align-items: baseline;
  justify-content: space-between;
  gap: 1rem;
  white-space: nowrap;
}

.candidate small { font-weight: 600 }

.clashes {
  margin: 0 0 0.75rem;
  padding: 0.5rem 0.75rem;
  border-radius: 8px;
  background: color-mix(in oklab, var(--destructive) 12%, var(--card));
  list-style: none;
}

.clashes li { display: flex; align-items: center; gap: 0.5rem; margin: 0 }
