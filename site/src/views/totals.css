.share {
  overflow: hidden;
  border-radius: 4px;
  background: #8fc4e840;
}

.share div {
  height: 6px;
  background: linear-gradient(to right, #6cc9f0, #fff);
}

dl {
  display: grid;
  grid-template-columns: 1fr;
  gap: 2px;
  margin: 0;
}

dl div {
  display: flex;
  justify-content: space-between;
  color: var(--mist);
}

dl div:last-child {
  color: var(--frost);
  font-weight: 600;
}

dt, dd {
  margin: 0;
  color: inherit;
  font: inherit;
}

.left-out {
  color: var(--mist);
  font-size: 12px;
}
