.choices { display: grid; gap: 0.15rem }
.choices p { margin: 0 0 0.35rem; color: var(--muted-foreground); font-size: 0.875rem }
.choices :global(button) { justify-content: start }
