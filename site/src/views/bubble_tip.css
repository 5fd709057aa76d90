.ring, .callout {
  position: absolute;
  pointer-events: none;
}

.ring {
  border: 2px solid #fff;
  border-radius: 50%;
  box-shadow: 0 0 12px #9be7ff;
  translate: -50% -50%;
}

.callout {
  display: grid;
  grid-template-columns: minmax(0, 1fr);
  gap: 4px;
  padding: 6px 8px;
  border: 1px solid #bfe6ff50;
  border-radius: 8px;
  background: #06152af0;
  font-size: 12px;
  line-height: 1.35;
  text-align: center;
  translate: 0 calc(-100% - 6px);
}

.tip { margin: 0; }

button { pointer-events: auto; }

small {
  color: var(--primary-text);
  font-size: 11px;
}

@media (hover: none) {
  small { display: none; }
}

.tip strong {
  display: block;
  overflow: hidden;
  font-size: 13px;
  text-overflow: ellipsis;
  white-space: pre;
}
