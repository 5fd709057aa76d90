canvas {
  position: absolute;
  width: 100%;
  height: 100%;
}

#glitter { pointer-events: none; }
