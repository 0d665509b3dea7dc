.editor {
  width: min(42rem, 100vw - 1.5rem);
  max-width: none;
  max-height: none;
  padding: 0;
  overflow: hidden;
}

/* Only the fields scroll, so that Save is always in sight. */
form {
  display: flex;
  flex-direction: column;
  align-items: stretch;
  gap: 0;
  max-width: none;
  max-height: calc(100dvh - 2.5rem);
}

h2 { margin: 0; padding: 1.1rem 1.4rem 0.6rem; font-size: 1.4rem; overflow-wrap: anywhere }
.fields { display: grid; gap: 1.1rem; padding: 0.4rem 1.4rem 1.25rem; overflow-y: auto }

.problem {
  margin: 0;
  padding: 0.6rem 1.4rem;
  background: color-mix(in oklab, var(--destructive) 10%, transparent);
  font-weight: 600;
}

footer {
  display: flex;
  justify-content: end;
  gap: 0.5rem;
  margin: 0;
  padding: 0.8rem 1.4rem;
  border-top: 1px solid var(--border);
}

.remove { margin-inline-end: auto; color: var(--destructive) }

fieldset { display: grid; gap: 0.4rem; min-width: 0; margin: 0; padding: 0; border: 0 }
legend { margin-bottom: 0.25rem; padding: 0 }
.pills { display: flex; flex-wrap: wrap; gap: 0.35rem }

.pill {
  position: relative;
  display: block;
  min-width: 2.3rem;
  padding: 0.25rem 0.7rem;
  border: 1px solid var(--input);
  border-radius: 1rem;
  font-size: 0.875rem;
  font-weight: 500;
  text-align: center;
  user-select: none;
}

.pill input {
  position: absolute;
  inset: 0;
  width: 100%;
  height: 100%;
  margin: 0;
  opacity: 0;
  cursor: pointer;
}

.pill:hover { border-color: var(--primary) }

.pill:has(:checked) {
  border-color: var(--primary);
  background: var(--primary);
  color: var(--primary-foreground);
}

.pill:has(:focus-visible) { outline: 2px solid var(--ring); outline-offset: 2px }
