/* The two side columns are the same width, which keeps the clam in the middle of the beam. */
.seabed {
  position: relative;
  isolation: isolate;
  display: grid;
  flex: 1;
  grid-template-columns: minmax(0, 400px) minmax(300px, 1fr) minmax(0, 400px);
  gap: 0.5rem;
  align-items: center;
  padding: 1.2rem 1rem 0.5rem;
}

.scenery, .sunbeam {
  position: absolute;
  z-index: -1;
}

.scenery {
  inset: 0;
  width: 100%;
  height: 100%;
}

/* Its top is as wide as the water's beats, so that it carries on from the playhead. */
.sunbeam {
  inset: 0 1rem 12% var(--gutter);
  background: linear-gradient(rgb(255 244 190 / 0.22), rgb(255 244 190 / 0.3) 60%, transparent);
  clip-path: polygon(var(--left) 0, var(--right) 0, 60% 100%, 36% 100%);
}

.far-reef { fill: #0e5f80 }

.kelp, .ripple, .coral {
  fill: none;
  stroke-linecap: round;
}

.kelp {
  stroke: #1a9484;
  stroke-width: 8;
  animation: sway 3.5s ease-in-out infinite alternate;
}

.ripple {
  stroke: rgb(255 255 255 / 0.16);
  stroke-width: 4;
}

.coral {
  stroke: #e8849a;
  stroke-width: 5;
}

.starfish {
  fill: #f58a5c;
  stroke: #f58a5c;
  stroke-width: 5;
  stroke-linejoin: round;
}

@keyframes sway {
  from { transform: skewX(-6deg) }
  to { transform: skewX(6deg) }
}

/* The score may be scrolled here, so the beam wouldn't line up with it. */
@media (width < 1120px) {
  .seabed {
    grid-template-columns: repeat(auto-fit, minmax(min(100%, 350px), 1fr));
    align-content: start;
    align-items: start;
    padding: 0.3rem 0.6rem 1rem;
    background: linear-gradient(transparent 20rem, #ecdfb4 0);
  }

  .scenery { height: 24rem }

  .sunbeam { display: none }
}

/* A picked cell's counts go next to its offers, just under the chart. */
.seabed:has(> :global(.lantern-fish-panel)) > :global(.counts) {
  grid-column: 1 / -1;
  order: -2;
  align-self: start;
}

@media (width >= 1120px) {
  .seabed:has(> :global(.lantern-fish-panel)) > :global(.counts) { grid-area: 1 / 3 / 3 }
}
