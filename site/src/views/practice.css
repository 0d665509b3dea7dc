.practice { max-width: 66rem }
.unlocks, .learners { margin: 0; padding: 0; list-style: none }
.unlocks { display: grid; gap: 0.75rem; outline: none }
.unlocks li, .learners li { margin: 0 }

.unlock {
  display: grid;
  grid-template-columns: 6.75rem minmax(0, 2fr) minmax(0, 3fr);
  align-items: center;
  gap: 0.75rem 1.25rem;
  padding-block: 0.85rem;
}

.unlock:first-child {
  border-color: var(--gold);
  background: color-mix(in oklab, var(--gold) 14%, var(--card));
}

.unlock h2 { margin: 0 0 0.25rem; font-size: 1.2rem; overflow-wrap: anywhere }

.gain { display: grid; text-align: center }
.gain strong { color: var(--primary-text); font: 700 1.7rem/1.1 var(--font-heading) }
.gain small, .lesson small, .best-lesson small { display: block; color: var(--muted-foreground) }

.learners { display: grid; gap: 0.4rem }
.learners li { display: flex; align-items: center; gap: 0.6rem }
.learners button { flex: none }
.lesson { flex: 1; line-height: 1.25 }

.best-lesson {
  display: flex;
  align-items: center;
  gap: 0.65rem;
  padding: 0.45rem 0.9rem;
  border: 1px solid var(--gold);
  border-radius: var(--radius);
  background: color-mix(in oklab, var(--gold) 18%, var(--card));
  color: inherit;
  line-height: 1.3;
  text-decoration: none;
}

.best-lesson:hover { box-shadow: 0 0 0 1px var(--gold) }
.best-lesson :global(svg) { flex: none; color: var(--primary-text) }

@media (width < 48rem) {
  .unlock { grid-template-columns: 6rem minmax(0, 1fr); column-gap: 0.75rem }
  .unlock .learners { grid-column: 1 / -1 }
}
