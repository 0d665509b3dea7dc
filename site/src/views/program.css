.program { padding-inline: 0.5rem; padding-bottom: 0.5rem }
.program > header, .hint, .controls { padding-inline: 0.6rem }
.hint { margin: 0 0 0.5rem; color: var(--muted-foreground); font-size: 0.875rem }

.controls {
  display: flex;
  flex-wrap: wrap;
  align-items: center;
  justify-content: space-between;
  gap: 0.5rem;
  margin-bottom: 0.5rem;
}

.pause { display: flex; align-items: center; gap: 0.4rem; font-size: 0.85rem }
.pause input { width: 3.2rem; padding-inline: 0.4rem; text-align: end }

.program :global(.program-order) { gap: 0; margin: 0 }

.program :global(.program-order > li) {
  gap: 0;
  padding: 0.2rem 0;
  border-width: 1px 0 0;
  border-radius: 0;
}

.planned { display: grid; flex: 1; grid-template-columns: minmax(0, 1fr) auto; align-items: center; min-width: 0 }

.add { flex: none }

footer { display: flex; justify-content: end; margin-top: 0.25rem }
