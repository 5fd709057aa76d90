.lake {
  position: relative;
  margin-top: calc(-1 * var(--surface-height));
  padding-top: var(--surface-height);
  overflow: auto hidden;
  scrollbar-width: thin;
}

.scene { position: relative; }

.mark {
  position: absolute;
  width: 100%;
  height: 1px;
  background: linear-gradient(to right, #bfe6ff38, #bfe6ff12 12%, #bfe6ff12 90%, transparent);
}

.mark span {
  position: absolute;
  bottom: 3px;
  left: 8px;
  width: 32px;
  color: var(--mist);
  font-size: 11px;
  line-height: 1.15;
}

.column {
  position: absolute;
  top: 0;
  height: 100%;
}

.column span {
  position: absolute;
  bottom: calc(100% + 2px);
  left: 50%;
  max-width: 118px;
  overflow: hidden;
  color: #0b2c4a;
  font-size: 12px;
  font-weight: 600;
  line-height: 16px;
  text-overflow: ellipsis;
  white-space: nowrap;
  rotate: -42deg;
  transform-origin: 0 50%;
  transition: opacity 0.6s;
}

.column.forming span {
  opacity: 0;
  transition: none;
}
