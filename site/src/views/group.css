.group, .band {
  display: grid;
  grid-template-columns: minmax(0, 1fr);
  align-items: start;
  gap: 1rem;
}

.stage {
  border: 1px solid var(--border);
  border-radius: 14px;
  background: var(--card);
  overflow: clip;
}

.stage > header {
  display: flex;
  flex-wrap: wrap;
  align-items: center;
  justify-content: space-between;
  gap: 0.5rem;
  padding: 0.65rem 1.1rem;
}

.stage h2 { font-size: 1.35rem; overflow-wrap: anywhere }
.stage hgroup p { margin: 0; font-size: 0.875rem }

@media (width >= 62rem) {
  .group { grid-template-columns: minmax(0, 1fr) 26rem }
}

/* Where there's room, the stage stays in sight while the songs scroll past it. */
@media (width >= 62rem) and (height >= 38rem) {
  .band { position: sticky; top: calc(var(--look-bars) + 0.75rem) }
}
