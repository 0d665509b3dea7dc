/* An adobe wall with arches. It stays lit in dark mode, as a stage would. */
.scene {
  --parts: 1.9rem;
  --floor: calc(var(--parts) + 2.2rem);
  background:
    radial-gradient(circle at 50% 52px, #e8964f40 52px, transparent 52.5px) center 76px / 136px 52px repeat-x,
    linear-gradient(90deg, transparent 16px, #e8964f40 16px 120px, transparent 120px) center 128px / 136px 100% repeat-x,
    linear-gradient(#ffe9bd, #f9c784);
}

/* "Violin 2 + Second voice" can take three lines. */
.scene.duet { --parts: 2.6rem }

/* A large group scrolls sideways, so that everyone stays on the floor. */
.performers {
  display: flex;
  justify-content: safe center;
  min-height: 13rem;
  margin: 0;
  padding: 0.25rem 0.6rem 0;
  background: linear-gradient(#c9622f 0 0.9rem, #6d2715 0.9rem, #4d1a10) bottom / 100% var(--floor) no-repeat;
  color: #fff6e6;
  list-style: none;
  overflow-x: auto;
}

.performer {
  display: grid;
  grid-template: 1fr 1.5rem var(--parts) / minmax(0, 1fr);
  align-items: end;
  flex: 0 1 6.25rem;
  min-width: 2.75rem;
  margin: 0;
  text-align: center;
}

.performer strong {
  font-size: 0.85rem;
  line-height: 1.2;
  overflow: hidden;
  text-overflow: ellipsis;
  white-space: nowrap;
}

.performer small { align-self: start; color: #f6cfa8; font-size: 0.7rem; line-height: 1.15 }

.playing .performer:not(.resting) { --sway: sway }
.performer:nth-child(even) { --delay: 120ms }
.resting :global(svg) { opacity: 0.4; filter: saturate(0.3) }
.wanted strong, .wanted small { color: var(--gold) }

.caption { padding: 0.7rem 1.1rem }
.now { margin: 0 }
.now strong { font: 700 1.15rem var(--font-heading) }

.gaps {
  display: grid;
  gap: 0.1rem;
  margin: 0.35rem 0 0;
  padding: 0;
  font-size: 0.9rem;
  list-style: none;
}

.gaps.many {
  grid-template-columns: repeat(auto-fill, minmax(min(21rem, 100%), 1fr));
  column-gap: 1rem;
  font-size: 0.85rem;
}

.gaps li { margin: 0 }
@media (width < 40rem) {
  .performers { min-height: 9rem; padding-inline: 0.25rem }
  .performer strong { font-size: 0.68rem }
  .performer small { font-size: 0.6rem }
}
