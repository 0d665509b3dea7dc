.unreadable {
  display: flex;
  flex-wrap: wrap;
  align-items: center;
  justify-content: space-between;
  gap: 0.6rem 1rem;
  margin: 1.1rem var(--margin) 0;
}

.unreadable p { margin: 0 }
