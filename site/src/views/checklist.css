.checklist { display: block; min-width: 0; margin: 0; padding: 0; border: 0 }
legend { margin-bottom: 0.4rem; padding: 0 }

.line {
  display: grid;
  grid-template-columns: minmax(0, 1fr) minmax(0, 2fr);
  align-items: baseline;
  gap: 0.75rem;
  padding: 0.35rem 0;
  border-top: 1px solid var(--border);
  overflow-wrap: anywhere;
}

.parts { display: flex; flex-wrap: wrap; gap: 0.35rem 1.1rem }
.part { display: inline-flex; flex-wrap: wrap; align-items: center; gap: 0.3rem }
.part small { color: var(--muted-foreground) }
