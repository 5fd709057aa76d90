.dock {
  position: fixed;
  inset: auto 12px 12px;
  z-index: 2;
  outline: none;
}

/* On a wide screen, the card lies over the loose bubbles and leaves the columns clear. */
@media (min-width: 600px) {
  .dock {
    inset: auto 16px 24px auto;
    width: 310px;
  }
}

@media (min-width: 900px) {
  .dock { right: 364px; }
}

.saving {
  position: relative;
  display: grid;
  gap: 6px;
  padding: 16px 20px;
  border: 1px solid #ffc46b90;
  border-radius: 16px;
  background: radial-gradient(120% 120% at 0 0, #54371c, #101d33 70%);
  box-shadow: 0 0 48px #ff9d3c38, 0 12px 32px #020815a0;
  overflow-wrap: anywhere;
  white-space: pre-wrap;
}

@media (prefers-reduced-motion: no-preference) {
  .saving { animation: surface 0.45s ease-out; }
}

@keyframes surface {
  from {
    opacity: 0;
    translate: 0 20px;
  }
}

.saving h2 {
  margin: 0 20px 0 0;
  font: 400 15px / 1.3 var(--font-sans);
  letter-spacing: 0;
}

.saving strong { font: 500 40px / 1.15 var(--font-heading); }

.saving p {
  margin: 0;
  color: #cfe2f3;
  font-size: 13px;
}

.saving .note { color: var(--ember); }

.saving .row {
  --gap: 8px;
  margin-top: 4px;
}

.dismiss {
  position: absolute;
  top: 8px;
  right: 8px;
}

strong {
  display: block;
  color: var(--ember);
}

.total {
  display: flex;
  gap: 10px;
  align-items: center;
  min-height: 60px;
  padding: 8px 8px 8px 12px;
  border: 1px dashed #ffc46b70;
  border-radius: 10px;
  color: var(--ember);
  outline: none;
}

.total.warm {
  border-style: solid;
  background: #ffb04d1a;
}

.total p {
  flex: 1;
  margin: 0;
  color: var(--frost);
  font-size: 13px;
  line-height: 1.3;
}

.total strong { font-size: 16px; }
