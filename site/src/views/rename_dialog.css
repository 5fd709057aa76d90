.rename { width: 27rem; }

header, .field {
  display: grid;
  grid-template-columns: minmax(0, 1fr) auto;
  gap: 8px;
}

.field { align-items: end; }

h2 {
  overflow-wrap: anywhere;
  white-space: pre-wrap;
}

form { gap: 8px; }

.alert { margin: 0; }
