.purchase { width: 27rem; }

header, .choice {
  display: grid;
  grid-template-columns: minmax(0, 1fr) auto;
  gap: 16px;
  align-items: center;
}

header { align-items: start; }

h2 {
  overflow-wrap: anywhere;
  white-space: pre-wrap;
}

.choice p { margin: 0; }

.rhythms {
  display: grid;
  grid-template-columns: repeat(2, minmax(0, 1fr));
  gap: 8px;
}

.rhythms button { padding-inline: 4px; }

.alert { margin-top: 12px; }

.renaming {
  margin-top: 16px;
  padding-top: 16px;
  border-top: 1px solid var(--border);
}
