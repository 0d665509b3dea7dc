.repertoire {
  display: grid;
  grid-template-columns: minmax(0, 1fr);
  align-content: start;
  gap: 1rem;
}

.repertoire section { padding-inline: 0.5rem; padding-bottom: 0.5rem }
.repertoire header, .nothing { padding-inline: 0.6rem }
.repertoire ul { margin: 0; padding: 0; list-style: none }
.repertoire li { margin: 0 }

.unmet {
  border-color: color-mix(in oklab, #d98a00 55%, var(--border));
  background: color-mix(in oklab, var(--gold) 12%, var(--card));
}

.nothing { margin-bottom: 0.5rem; color: var(--muted-foreground) }

.pips { display: flex; gap: 3px }

.pips span {
  width: 8px;
  height: 8px;
  border: 1.5px solid var(--group);
  border-radius: 50%;
  background: var(--group);
}

.pips .hollow { background: none }

/* The running order's rows are as plain as the others, apart from their handles. */
.playable :global(.running-order) { gap: 0 }
.playable :global(.running-order > li) { gap: 0; padding: 0; border: 0 }
.playable :global(.song) { flex: 1; width: auto; min-width: 0 }
.add { flex: none }
