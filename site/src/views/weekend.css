/* The cards share the width, and scroll sideways when there are too many for it. */
.invitations {
  display: grid;
  grid-auto-flow: column;
  grid-auto-columns: minmax(14.5rem, 20rem);
  gap: 0.85rem;
  margin: -0.25rem -0.25rem -0.75rem;
  padding: 0.25rem 0.25rem 0.75rem;
  list-style: none;
  overflow-x: auto;
}

.invitations li { margin: 0 }
