.posy { display: grid; flex: none; }
.posy > div { grid-area: 1 / 1; display: flex; transform-origin: 46% 88%; }
.mixed > div { scale: 0.8; }
