.purchase { width: 27rem; }

header, .choice {
  display: grid;
  grid-template-columns: minmax(0, 1fr) auto;
  gap: 16px;
  align-items: center;
}

header { align-items: start; }

h2 { overflow-wrap: anywhere; }

p { margin: 0; }

.rhythms {
  display: grid;
  grid-template-columns: 1fr 1fr;
  gap: 8px;
}
