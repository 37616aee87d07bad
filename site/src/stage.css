.stage {
  display: grid;
  justify-items: center;
  align-content: center;
  min-width: 0;
  pointer-events: none;
}

svg {
  width: 100%;
  max-height: max(20rem, 43vh);
  overflow: visible;
}

text {
  font-family: var(--font-heading);
  font-weight: 800;
  text-anchor: middle;
}

.mood {
  z-index: 1;
  display: flex;
  gap: 0.7rem;
  justify-content: space-between;
  width: min(100%, 23rem);
  margin: 0;
  padding: 0.4rem 1rem;
  border-radius: 2rem;
  background: rgb(6 42 63 / 0.85);
  font-variant-numeric: tabular-nums;
  white-space: nowrap;
}

.mood strong { color: var(--sun) }

.shadow {
  fill: rgb(8 48 74 / 0.42);
  transition: translate var(--beat) linear, opacity var(--beat) linear;
}

.thought { fill: rgb(255 255 255 / 0.92) }

.thought text {
  fill: var(--abyss);
  font-size: 26px;
}

.snores text {
  fill: white;
  font-size: 38px;
  animation: snore 3s linear infinite;
}

.reaction-flinch { animation: shudder 0.25s }
.reaction-snap { animation: slam 0.3s }

.splash > * { opacity: 0 }

.splash circle {
  fill: rgb(255 255 255 / 0.25);
  stroke: white;
  stroke-width: 1.5;
  animation: rise ease-out;
}

.splash text {
  fill: var(--coral);
  stroke: white;
  stroke-width: 8;
  stroke-linejoin: round;
  paint-order: stroke;
  font-size: 72px;
  transform-origin: 0 -150px;
  animation: shout 0.9s ease-out;
}

.shock {
  fill: none;
  stroke: #fff6dc;
  stroke-width: 10;
  transform-origin: 0 60px;
  animation: spread 0.7s ease-out;
}

@keyframes shudder {
  25% { rotate: -1.2deg }
  70% { rotate: 0.9deg }
}

@keyframes slam {
  25% { scale: 1.07 0.9; translate: 0 10px }
  60% { scale: 0.98 1.04; translate: 0 -10px }
}

@keyframes rise {
  0%, 60% { opacity: 1 }
  to { translate: var(--drift) -290px }
}

@keyframes shout {
  0% { opacity: 1; scale: 0.4 }
  15% { scale: 1.1; rotate: -6deg }
  65% { opacity: 1; scale: 1; rotate: -6deg }
  100% { rotate: -6deg }
}

@keyframes spread {
  from { opacity: 0.9; scale: 0.8 }
  to { scale: 2 }
}

@keyframes snore {
  from { opacity: 0 }
  30% { opacity: 1 }
  to { opacity: 0; translate: 60px -80px }
}

@media (width < 1120px) {
  .stage {
    grid-column: 1 / -1;
    order: -1;
  }

  svg { height: 16rem }
}
