textarea {
  width: 100%;
  height: 11rem;
  field-sizing: fixed;
  font: 0.85rem / 1.5 ui-monospace, monospace;
  white-space: pre;
}
