.strip {
  position: relative;
  display: grid;
  grid-template-columns: var(--gutter) repeat(32, minmax(0, 1fr));
  height: clamp(44px, 12vh - 40px, 90px);
}

.title {
  position: sticky;
  left: 0;
  z-index: 2;
  align-content: center;
  padding-right: 0.4rem;
  color: var(--mist);
  font-size: 11px;
  text-align: right;
}

.moment {
  position: relative;
  height: 100%;
  min-height: 0;
  padding: 0;
  border-radius: 0;
  background: rgb(4 28 46 / 0.45);
  cursor: pointer;
}

.moment.downbeat { box-shadow: inset 1px 0 rgb(255 255 255 / 0.16) }
.moment.lit { background: rgb(255 244 190 / 0.22) }
.moment:hover { background: rgb(255 255 255 / 0.2) }

.moment[aria-pressed="true"] {
  border-radius: 0 0 6px 6px;
  box-shadow: inset 0 0 0 2px var(--coral);
}

.next {
  position: absolute;
  inset: auto 24% 0;
  min-height: 2px;
  border-radius: 4px 4px 0 0;
  background: var(--tone);
  transition: height 0.25s;
}

.last, .swatch-last {
  width: 8px;
  height: 8px;
  border: 1.5px solid white;
  border-radius: 50%;
  background: var(--tone, transparent);
}

.last {
  position: absolute;
  left: 50%;
  translate: -50% 50%;
}

.threshold, .swatch-threshold { border-top: 1.5px dashed var(--coral) }

.threshold {
  position: absolute;
  right: 0;
  left: var(--gutter);
  pointer-events: none;
}

.legend {
  position: absolute;
  inset: 0.3rem 0 auto;
  color: var(--mist);
  font-size: 11px;
  white-space: nowrap;
}

.legend, .legend ul {
  display: flex;
  flex-wrap: wrap;
  gap: 0 1rem;
  justify-content: center;
  margin: 0;
  padding: 0;
}

.legend li {
  display: flex;
  gap: 0.35rem;
  align-items: center;
  margin: 0;
}

.swatch-next {
  width: 7px;
  height: 11px;
  border-radius: 2px 2px 0 0;
  background: var(--mist);
}

.swatch-threshold { width: 16px }

.swatch-color {
  width: 9px;
  height: 9px;
  border-radius: 2px;
  background: var(--tone);
}

@media (width < 1120px) {
  .title { background: #0a5f82 }

  /* It may wrap here, so it gets a row of the seabed to itself. */
  .legend {
    position: static;
    grid-area: 1 / 1 / auto / -1;
  }
}
