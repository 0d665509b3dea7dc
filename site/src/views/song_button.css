.song {
  display: flex;
  align-items: center;
  gap: 0.75rem;
  width: 100%;
  padding: 0.4rem 0.6rem;
  border-radius: 8px;
  text-align: start;
}

.song:hover { background: color-mix(in oklab, var(--group) 7%, transparent) }

.song[aria-pressed="true"] {
  background: color-mix(in oklab, var(--group) 14%, transparent);
  box-shadow: inset 3px 0 var(--group);
}

.naming { flex: 1; min-width: 0; line-height: 1.3; overflow-wrap: anywhere }
.naming small { display: block; color: var(--muted-foreground) }
.title { margin-inline-end: 0.25rem; font-weight: 600 }
.length { color: var(--muted-foreground); font-variant-numeric: tabular-nums }

.request { color: var(--primary-text); font-size: 0.75rem; font-weight: 600; white-space: nowrap }
.request :global(svg) { width: 0.9em; height: 0.9em; margin-inline-end: 0.25em; fill: currentColor }
