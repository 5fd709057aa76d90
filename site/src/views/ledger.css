aside {
  position: relative;
  display: grid;
  grid-template-columns: minmax(0, 1fr);
  gap: 14px;
  align-self: start;
  margin: 8px 12px 24px;
  padding: 18px 20px;
  border: 1px solid #bfe6ff2e;
  border-radius: 16px;
  background: #081c34;
  box-shadow: 0 12px 40px #02081566;
  font-variant-numeric: tabular-nums;
  outline: none;
}

@media (min-width: 900px) {
  aside { margin: -64px 24px 24px 12px; }
}

.period {
  margin-bottom: 6px;
  color: var(--mist);
  font-size: 13px;
}

h2 {
  margin: 0;
  font: 400 16px / 1.3 var(--font-sans);
  letter-spacing: 0;
}

h2 strong {
  display: block;
  font: 500 30px / 1.2 var(--font-heading);
}

ul {
  margin: 0 -10px;
  padding: 0;
  list-style: none;
}

li {
  position: relative;
  margin: 0;
}

/* It lies in the corner that a charge's small print leaves clear. */
.correct {
  position: absolute;
  right: 2px;
  bottom: 6px;
  height: 24px;
  min-height: 0;
  padding: 0 8px;
  color: var(--primary-text);
  font-size: 12px;
  text-decoration: underline;
  text-underline-offset: 3px;
}

.charge {
  display: grid;
  grid-template-columns: minmax(0, 1fr) auto;
  gap: 0 12px;
  width: 100%;
  padding: 5px 10px;
  border-radius: 8px;
  line-height: 1.3;
  text-align: start;
}

.charge:hover { background: #bfe6ff14; }

.charge[aria-pressed="true"] { color: var(--ember); }

.charge[aria-pressed="true"] .name { text-decoration: line-through; }

.name {
  font-weight: 600;
  overflow-wrap: anywhere;
  white-space: pre-wrap;
}

.charge small {
  grid-column: 1 / -1;
  align-content: center;
  min-height: 26px;
  padding-right: 140px;
  color: var(--mist);
  font-size: 12px;
}

.rise {
  display: inline-block;
  color: #ffb3c2;
}

.stopped { color: var(--mist); }
