.standing { display: inline-flex; align-items: center; gap: 0.4rem }
.standing small { color: var(--muted-foreground) }

.plays :global(.key) {
  border-color: var(--group);
  background: color-mix(in oklab, var(--group) 20%, var(--card));
}

.heart { display: flex; color: var(--primary-text) }
.heart :global(svg) { width: 0.9em; height: 0.9em; fill: currentColor }
