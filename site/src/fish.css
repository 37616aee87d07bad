.fish, .ghost-fish {
  display: block;
  width: 100%;
  overflow: visible;
}

.stripes, .rod {
  fill: none;
  stroke-linecap: round;
}

.stripes {
  stroke: rgb(255 255 255 / 0.8);
  stroke-width: 2.6;
}

.body {
  fill: #231a4d;
}

.body, .rod {
  stroke: var(--sun);
  stroke-width: 1.6;
}

.lamp {
  fill: #fff8cf;
  filter: drop-shadow(0 0 4px var(--sun));
}

.ghost-fish {
  fill: rgb(255 255 255 / 0.2);
  stroke: white;
  stroke-width: 2;
  stroke-dasharray: 4 3;
}
