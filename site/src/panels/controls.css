.controls {
  display: flex;
  flex-wrap: wrap;
  gap: 8px 14px;
}

[role="group"] {
  display: flex;
}

button {
  padding-inline: 10px;
  font-size: 0.82rem;
}

[role="group"] button + button {
  border-left: 0;
}
