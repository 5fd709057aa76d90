.paste { width: 42rem; }

form {
  gap: 12px;
  max-width: none;
}

textarea {
  height: 13rem;
  font: 13px / 1.5 ui-monospace, Menlo, Consolas, monospace;
  field-sizing: fixed;
}

.alert { align-items: center; }
