.invitation {
  display: flex;
  flex-direction: column;
  gap: 0.3rem;
  height: 100%;
  padding: 0.75rem 1rem;
  border: 1px solid var(--border);
  border-top: 5px solid var(--group);
  border-radius: var(--radius);
  background: var(--card);
  color: inherit;
  text-decoration: none;
  transition: box-shadow 150ms, background 150ms;
}

.invitation:hover { box-shadow: 0 0 0 1px var(--group) }

.invitation[aria-current] {
  background: color-mix(in oklab, var(--group) 9%, var(--card));
  box-shadow: 0 0 0 2px var(--group), 0 8px 18px -10px var(--group);
}

.when {
  color: var(--muted-foreground);
  font-weight: 600;
  letter-spacing: 0.04em;
  text-transform: uppercase;
}

.host { flex: 1; font: 700 1.1rem/1.2 var(--font-heading); overflow-wrap: anywhere }

.meter {
  height: 6px;
  margin-top: 0.2rem;
  border-radius: 3px;
  background: var(--border);
  overflow: hidden;
}

.meter span { display: block; height: 100%; background: var(--group); transition: width 400ms }

.figures {
  display: flex;
  justify-content: space-between;
  gap: 0.5rem;
  font-size: 0.85rem;
  color: var(--muted-foreground);
}

.verdict { display: flex; align-items: center; gap: 0.35rem; font-size: 0.875rem; font-weight: 600 }

.tag {
  padding: 0.1rem 0.6rem;
  border-radius: 1rem;
  background: color-mix(in oklab, var(--group) 20%, var(--card));
  color: inherit;
  font-size: 0.82rem;
  text-decoration: none;
}

.tag:hover { box-shadow: 0 0 0 1px var(--group) }

.tag :global(svg) {
  width: 0.85em;
  height: 0.85em;
  margin-inline-start: 0.35em;
  color: var(--primary-text);
  fill: currentColor;
}
