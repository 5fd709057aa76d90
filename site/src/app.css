.page {
  display: grid;
  grid-template: auto 1fr / minmax(0, 1fr);
  min-height: 100dvh;
  color: var(--frost);
}

/* Each of these has a backdrop. */
.shore, .page > main {
  position: relative;
  isolation: isolate;
}

.shore {
  display: flex;
  flex-wrap: wrap;
  gap: 14px 32px;
  align-items: start;
  justify-content: space-between;
  padding: 26px clamp(16px, 3vw, 40px) calc(var(--surface-height) + 76px);
}

.shore h1 {
  font-size: clamp(1.75rem, 4vw, 2.6rem);
  font-weight: 500;
  line-height: 1.1;
}

.shore hgroup p {
  max-width: 34rem;
  margin-top: 6px;
  color: #cfe2f3;
}

.shore .row { outline: none; }

.forget {
  border: 1px solid #bfe6ff50;
  background: #081c34d0;
}

.page > main {
  background: linear-gradient(#11577c, #0b3a5e 18%, #07223f 55%, var(--deep));
}

@media (min-width: 900px) {
  .page > main {
    display: grid;
    grid-template-columns: minmax(0, 1fr) 356px;
    align-items: start;
  }
}
