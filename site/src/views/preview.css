details { border: 0; }

summary { color: var(--ember); }

ul {
  max-height: 8rem;
  padding: 0;
  overflow-y: auto;
  font-size: 13px;
}

li {
  overflow: hidden;
  text-overflow: ellipsis;
  white-space: nowrap;
}

li span {
  display: inline-block;
  min-width: 10rem;
  color: var(--mist);
}
