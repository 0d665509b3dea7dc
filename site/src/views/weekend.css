/* The cards share the width, and scroll sideways when there are too many for it. */
.invitations {
  display: grid;
  grid-auto-flow: column;
  grid-auto-columns: minmax(14.5rem, 20rem);
  gap: 0.85rem;
  margin: -0.25rem -0.25rem -0.75rem;
  padding: 0.25rem 0.25rem 0.75rem;
  list-style: none;
  overflow-x: auto;
}

.invitations li { margin: 0 }

.first-steps { padding: 1.5rem 1.75rem }
.first-steps ol { display: grid; gap: 0.4rem; margin: 0.75rem 0 0 }
