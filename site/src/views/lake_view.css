.lake {
  position: relative;
  margin-top: calc(-1 * var(--surface-height));
  padding-top: var(--surface-height);
  overflow: auto hidden;
  scrollbar-width: thin;
}

.scene {
  position: relative;
  overflow-x: clip;
}

.mark {
  position: absolute;
  width: 100%;
  height: 1px;
  background: linear-gradient(to right, #bfe6ff38, #bfe6ff12 12%, #bfe6ff12 90%, transparent);
}

.mark span {
  position: absolute;
  bottom: 3px;
  left: 8px;
  width: 32px;
  color: var(--mist);
  font-size: 11px;
  line-height: 1.15;
}

.column {
  position: absolute;
  top: 0;
  min-width: 0;
  height: 100%;
  border-radius: 0 0 12px 12px;
  outline-offset: -2px;
  cursor: pointer;
}

@media (hover: hover) {
  .column:hover { background: linear-gradient(#ffc46b38, #ffc46b0c 60%, transparent); }
}

/* A melted column opens a hole in the ice. */
.column::before {
  content: "";
  position: absolute;
  top: -4px;
  left: 50%;
  width: min(92%, 52px);
  height: 14px;
  border-radius: 50%;
  background: radial-gradient(closest-side, #ffe2a8, #e58a2a 55%, #14496e);
  box-shadow: 0 0 14px 3px #ffb04da0;
  translate: -50%;
  scale: 0;
  transition: scale 0.7s;
}

.column[aria-pressed="true"]::before { scale: 1; }

.column[aria-pressed="true"] span { color: #8a3f00; }

.column span {
  position: absolute;
  bottom: calc(100% + 4px);
  left: 50%;
  max-width: 112px;
  overflow: hidden;
  color: #0b2c4a;
  font-size: 12px;
  font-weight: 600;
  line-height: 16px;
  text-overflow: ellipsis;
  white-space: pre;
  rotate: -42deg;
  transform-origin: 0 50%;
  transition: opacity 0.6s;
}

.forming .column span {
  opacity: 0;
  transition: none;
}
