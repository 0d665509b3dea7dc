.program { padding-inline: 0.5rem; padding-bottom: 0.5rem }
.program > header, .hint, .controls { padding-inline: 0.6rem }
.hint { margin: 0 0 0.5rem; color: var(--muted-foreground); font-size: 0.875rem }

.controls {
  display: flex;
  flex-wrap: wrap;
  align-items: center;
  justify-content: space-between;
  gap: 0.5rem;
  margin-bottom: 0.5rem;
}

.pause { display: flex; align-items: center; gap: 0.4rem; font-size: 0.85rem }
.pause input { width: 3.2rem; padding-inline: 0.4rem; text-align: end }

.program :global(.program-order) { gap: 0; margin: 0 }

.program :global(.program-order > li) {
  gap: 0;
  padding: 0.2rem 0;
  border-width: 1px 0 0;
  border-radius: 0;
}

.planned { display: grid; flex: 1; grid-template-columns: minmax(0, 1fr) auto; align-items: center; min-width: 0 }

.why, .song-choices { grid-column: 1 / -1; margin: 0.15rem 0.6rem 0.25rem; font-size: 0.85rem }
.song-choices { display: grid; grid-template-columns: repeat(2, minmax(0, 1fr)) 4.25rem; align-items: end; gap: 0.4rem }
.song-choices label { display: grid; gap: 0.1rem; font-size: 0.78rem; font-weight: 400 }
.song-choices label:last-child { grid-column: 3 }
.song-choices select { width: 100%; min-width: 0; min-height: 1.9rem; padding-block: 0; text-overflow: ellipsis }

.to-fix { border-radius: 8px; background: color-mix(in oklab, var(--gold) 18%, var(--card)) }
.to-fix :global(.length) { text-decoration: line-through }

footer {
  display: flex;
  flex-wrap: wrap;
  align-items: center;
  gap: 0.25rem 0.75rem;
  padding-top: 0.5rem;
  border-top: 1px solid var(--border);
}

footer button { margin-inline-start: auto }

.vocals { display: flex; flex-wrap: wrap; gap: 0.15rem 0.75rem; margin: 0; padding: 0 0.6rem; font-size: 0.875rem; list-style: none }
.vocals li { margin: 0 }
.vocals :global(svg) { margin-inline-end: 0.25em; color: var(--group) }
