.bar {
  display: flex;
  height: 14px;
  border: 1px solid var(--soft);
}

dl {
  display: block;
  margin: 0;
}

dl div {
  display: flex;
  justify-content: space-between;
  line-height: 1.55;
}

dt,
dd {
  margin: 0;
  color: inherit;
  font: inherit;
}

.total {
  margin-top: 3px;
  padding-top: 2px;
  border-top: 3px double var(--soft);
  font-weight: bold;
}
