.repertoire {
  display: grid;
  grid-template-columns: minmax(0, 1fr);
  align-content: start;
  gap: 1rem;
}

.repertoire section { padding-inline: 0.5rem; padding-bottom: 0.5rem }
.repertoire header, .nothing { padding-inline: 0.6rem }
.repertoire ul { margin: 0; padding: 0; list-style: none }
.repertoire li { margin: 0 }

.unmet {
  border-color: color-mix(in oklab, #d98a00 55%, var(--border));
  background: color-mix(in oklab, var(--gold) 12%, var(--card));
}

.nothing { margin-bottom: 0.5rem; color: var(--muted-foreground) }

.song {
  display: flex;
  align-items: center;
  gap: 0.75rem;
  width: 100%;
  padding: 0.4rem 0.6rem;
  border-radius: 8px;
  text-align: start;
}

.song:hover { background: color-mix(in oklab, var(--group) 7%, transparent) }

.song[aria-pressed="true"] {
  background: color-mix(in oklab, var(--group) 14%, transparent);
  box-shadow: inset 3px 0 var(--group);
}

.naming { flex: 1; min-width: 0; line-height: 1.3; overflow-wrap: anywhere }
.naming small { display: block; color: var(--muted-foreground) }
.title { margin-inline-end: 0.25rem; font-weight: 600 }
.length { color: var(--muted-foreground); font-variant-numeric: tabular-nums }

.request { color: var(--primary-text); font-size: 0.75rem; font-weight: 600; white-space: nowrap }
.request :global(svg) { width: 0.9em; height: 0.9em; margin-inline-end: 0.25em; fill: currentColor }

.key {
  min-width: 3.4rem;
  padding: 0.1rem 0.5rem;
  border: 1px solid var(--border);
  border-radius: 1rem;
  font-size: 0.85rem;
  text-align: center;
  white-space: nowrap;
}

.key i { opacity: 0.75 }

.pips { display: flex; gap: 3px }

.pips span {
  width: 8px;
  height: 8px;
  border: 1.5px solid var(--group);
  border-radius: 50%;
  background: var(--group);
}

.pips .hollow { background: none }

/* The running order's rows are as plain as the others, apart from their handles. */
.playable :global(.running-order) { gap: 0 }
.playable :global(.running-order > li) { gap: 0; padding: 0; border: 0 }
.playable .song { flex: 1; width: auto; min-width: 0 }
