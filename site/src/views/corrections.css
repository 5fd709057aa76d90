.corrections {
  padding-top: 14px;
  border-top: 1px solid #bfe6ff2e;
}

h3 {
  margin: 0;
  font: 600 14px / 1.3 var(--font-sans);
}

ul {
  margin: 0;
  padding: 0;
  list-style: none;
}

li {
  display: grid;
  grid-template-columns: minmax(0, 1fr) auto;
  gap: 12px;
  align-items: center;
  margin: 10px 0 0;
}

p {
  margin: 0;
  line-height: 1.3;
  overflow-wrap: anywhere;
  white-space: pre-wrap;
}

small {
  display: block;
  color: var(--mist);
  font-size: 12px;
}

.idle { color: #ffb3c2; }
