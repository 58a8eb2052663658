ul {
  display: grid;
  gap: 10px;
  margin: 0 0 16px;
  padding: 0;
  list-style: none;
}

.gift {
  background: var(--pencil);
}

.penciled {
  background: var(--violet);
}
