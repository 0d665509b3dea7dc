.set-sheet { --background: var(--popover); width: min(62rem, 100vw - 1.5rem); max-width: none }

header {
  display: flex;
  flex-wrap: wrap;
  align-items: start;
  justify-content: space-between;
  gap: 0.75rem;
  margin-bottom: 0.75rem;
}

h2 { font-size: 1.6rem }
.sheet-note { margin: 0.75rem 0 0 }

.players { display: block; color: var(--muted-foreground); font-weight: 400 }

.set-sheet :global(td) { padding-block: 0.4rem }

@media print {
  /* Padding at the foot could spill onto a page of its own. */
  .set-sheet { width: 100%; padding-bottom: 0 }
  .set-sheet :global(tr), .sheet-note { break-inside: avoid }
  .sheet-buttons { display: none }
}
