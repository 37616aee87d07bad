.clam {
  --throat: #1b1247;
  --pace: 0.5s;
}

.mood-shut { --pace: 0.06s }

.footprint { fill: rgb(10 50 70 / 0.35) }

.throat {
  height: calc(var(--lift) + 40px);
  translate: 0 calc(-20px - var(--lift));
  fill: var(--throat);
  stroke: #4636b8;
  stroke-width: 18;
}

.top, .face, .throat, .mantle, .mantle path {
  transition: all var(--pace) ease-out;
}

.top { translate: 0 calc(-1 * var(--lift)) }

.face { translate: 0 calc(-0.5 * var(--lift)) }

.shell {
  stroke: #a8707f;
  stroke-width: 2.5;
  stroke-linejoin: round;
}

.ribs, .ridge, .rim, .mantle, .closed-eye {
  fill: none;
  stroke-linecap: round;
}

.ribs {
  stroke: rgb(168 104 120 / 0.45);
  stroke-width: 4.5;
}

.ridge {
  stroke: rgb(255 255 255 / 0.6);
  stroke-width: 4;
}

.rim {
  stroke: #fffaf2;
  stroke-width: 6;
}

.fringe {
  stroke: #46f0dc;
  stroke-width: 38;
}

.flesh {
  stroke: #5a48e0;
  stroke-width: 32;
}

.freckles {
  stroke: #a8fff0;
  stroke-width: 3.5;
  stroke-dasharray: 0 11;
}

.mantle { scale: 0.96 1 }

.mood-shut :is(.mantle, .throat) { opacity: 0 }

.mood-wary .mantle { scale: 0.96 0.6 }

.earmuffs path {
  fill: none;
  stroke: #b8324f;
  stroke-width: 14;
}

.earmuffs ellipse {
  fill: #ff8fa3;
  stroke: #ff8fa3;
  stroke-width: 16;
  stroke-dasharray: 0 13;
  stroke-linecap: round;
}

.eye { animation: blink 5s infinite }

.pupil { transition: all 0.4s }

/* It watches the shadows come in from the right, until it loses interest. */
.mood-wary .pupil { translate: 7px 0; scale: 0.75 }
.mood-curious .pupil { translate: 5px -6px }
.mood-comfortable .pupil { scale: 1.25 }
.mood-bored .pupil { translate: -6px 9px }

.lid {
  fill: var(--throat);
  scale: 1 0;
  transform-origin: 0 -25px;
  transition: scale 0.8s;
}

.mood-bored .lid { scale: 1 0.52 }

.closed-eye {
  display: none;
  stroke: #cfc6ff;
  stroke-width: 5;
}

.mood-asleep .eye { display: none }
.mood-asleep .closed-eye { display: inline }
.mood-asleep .top { animation: breathe 2.4s ease-in-out infinite alternate }

@keyframes blink {
  0%, 95%, 100% { scale: 1 }
  97.5% { scale: 1 0.05 }
}

@keyframes breathe {
  to { transform: translateY(9px) }
}
