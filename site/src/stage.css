.stage {
  display: grid;
  grid-template-columns: minmax(0, 1fr) 17.5rem;
  padding: 10px;
  border-radius: var(--radius);
  background: var(--panel);
}
