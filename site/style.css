@import "stet/look";

/* The page's color is rosa mexicano. Each view's own styles are in a file beside it. */
@palette { color: #c8156b; gray: warm }

:root {
  --radius: 10px;
  --font-heading: "Iowan Old Style", "Palatino Linotype", Palatino, Georgia, "Liberation Serif", serif;
  --paper: light-dark(#fbf5ea, #171214);
  --margin: clamp(0.9rem, 2.5vw, 2rem);
  --gold: #f3c55b;
}

body, .shell { background: var(--paper) }
h2 { font-family: var(--font-heading) }

.color-0 { --group: #e8681b }
.color-1 { --group: #8b55d6 }
.color-2 { --group: #2b7fdc }
.color-3 { --group: #3f9a3a }
.color-4 { --group: #df1f78 }
.color-5 { --group: #0d9a9a }

.brand { font: 700 1.35rem var(--font-heading); color: var(--primary-text) }

.shell > header { padding-inline: max(var(--margin), 50% - 42rem + var(--margin)) }

.screen {
  display: grid;
  grid-template-columns: minmax(0, 1fr);
  align-content: start;
  gap: 1.1rem;
  width: 100%;
  max-width: 84rem;
  margin-inline: auto;
  padding: 1.1rem var(--margin) 3rem;
}

.screen-title {
  display: flex;
  flex-wrap: wrap;
  align-items: center;
  justify-content: space-between;
  gap: 0.75rem;
}

.screen-title h1 { font-size: 1.75rem }

.panel {
  --background: var(--card);
  padding: 0.85rem 1.1rem 1.1rem;
  border: 1px solid var(--border);
  border-radius: 14px;
  background: var(--card);
}

.panel > header {
  display: flex;
  flex-wrap: wrap;
  align-items: center;
  justify-content: space-between;
  gap: 0.25rem 0.75rem;
  margin-bottom: 0.5rem;
}

.panel > header h2 { margin: 0; font-size: 1.2rem }
.panel > header p { margin: 0; color: var(--muted-foreground); font-size: 0.875rem }

@keyframes sway {
  25% { rotate: -3.5deg }
  75% { rotate: 3.5deg }
}

.tools { --gap: 0.15rem }

.field-row {
  display: grid;
  grid-template-columns: repeat(auto-fit, minmax(9rem, 1fr));
  align-items: start;
  gap: 0.9rem;
}

.record { font-weight: 600; text-align: start; text-decoration: none }
.record:hover { text-decoration: underline }

.group-tags { display: flex; flex-wrap: wrap; align-items: center; gap: 0.3rem }

/* An open dialog is printed over the page, whose length would otherwise follow it as blank paper. */
@media print {
  .shell:has(dialog:modal) { position: relative; height: 0; overflow: clip }
}
