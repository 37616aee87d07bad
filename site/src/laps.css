.chart {
  outline: none;
  font-size: 11px;
  font-variant-numeric: tabular-nums;
  line-height: 1;
  user-select: none;
}

/* Each cell is under its own beat of the water. */
.headings, .lap-row {
  display: grid;
  grid-template-columns: var(--gutter) repeat(32, minmax(0, 1fr));
  height: clamp(14px, 2vh, 20px);
}

.headings {
  height: 20px;
  color: var(--mist);
}

.bar-name {
  grid-column: span 4;
  align-content: center;
  text-align: center;
}

.figures {
  position: sticky;
  left: 0;
  z-index: 2;
  display: grid;
  grid-template-columns: 1.9rem 1fr 1fr;
  align-items: center;
  color: var(--mist);
  text-align: center;
}

.lap-number, .any {
  color: var(--foam);
  font-weight: 700;
}

.snaps.any { color: #ffb3a7 }

.cell, .swatch {
  position: relative;
  display: grid;
  grid-template: 100% / 100%;
  place-items: center;
  background: rgb(4 28 46 / 0.6);
}

.cell {
  height: 100%;
  min-height: 0;
  padding: 0;
  border-radius: 0;
  border-bottom: 1px solid rgb(255 255 255 / 0.08);
  cursor: pointer;
}

.cell.downbeat { box-shadow: inset 1px 0 rgb(255 255 255 / 0.16) }

.asleep { background: #5a48b8 }

.cell:hover { background: rgb(255 255 255 / 0.3) }

.cell.blank {
  background: none;
  cursor: default;
  opacity: 1;
}

.cell[aria-pressed="true"] {
  z-index: 1;
  border-radius: 3px;
  box-shadow: 0 0 0 2px white;
}

.cell:focus-visible {
  z-index: 1;
  outline: 2px dashed white;
  outline-offset: 2px;
}

/* A stronger reaction is taller too, so it doesn't take color to tell them apart. */
.sign {
  width: 70%;
  height: 3px;
  border-radius: 3px;
  background: var(--tone);
}

.is-rest { width: 3px }
.is-flinch { height: 50% }
.is-snap { height: 88% }

.lamp {
  position: absolute;
  width: 9px;
  height: 9px;
  border: 2px solid #231a4d;
  border-radius: 50%;
  background: #fff8cf;
  box-shadow: 0 0 0 1px #fff8cf;
}

ul, li {
  display: flex;
  align-items: center;
  margin: 0;
  padding: 0;
}

ul {
  flex-wrap: wrap;
  gap: 0 1rem;
  justify-content: center;
}

li { gap: 0.35rem }

.swatch {
  width: 16px;
  height: 13px;
  border-radius: 2px;
}

@media (pointer: coarse) {
  .lap-row { height: 1.6rem }
}

@media (width < 1120px) {
  .figures { background: #0a4a6e }
}
