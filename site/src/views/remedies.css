.remedies {
  display: grid;
  gap: 0.4rem;
  padding: 0.6rem 1.1rem;
  background: color-mix(in oklab, var(--gold) 16%, var(--card));
}

.reinforcement { display: flex; align-items: center; gap: 0.6rem }
.reinforcement button { flex: none }
.offer { flex: 1; line-height: 1.25 }
