header {
  display: flex;
  flex-wrap: wrap;
  gap: 0.4rem 0.8rem;
  align-items: center;
  justify-content: space-between;
  padding: 0.55rem 1rem;
  background: rgb(6 42 63 / 0.55);
}

h1 {
  margin: 0;
  font-size: 1.3rem;
  font-weight: 800;
  white-space: nowrap;
}

.group {
  display: flex;
  gap: 0.2rem;
  align-items: center;
}

.play {
  width: 6.5rem;
  border: none;
  border-radius: 2rem;
  color: var(--abyss);
  background: var(--sun);
  font-weight: 700;
}

.play:hover { background: #ffe79b }

.lap {
  min-width: 3.2rem;
  color: var(--mist);
  font-variant-numeric: tabular-nums;
}

.settings { gap: 0.5rem }

.settings select { width: auto }

.settings .slider { width: 12rem }

.ahead { margin-left: 0.5rem }

.ahead[aria-pressed="true"] {
  color: var(--abyss);
  background: var(--mist);
}

.song {
  display: grid;
  padding-block: 0.4rem;
  font-weight: 700;
  line-height: 1.25;
}

.song small {
  color: var(--mist);
  font-weight: 400;
}

@media (width < 640px) {
  header {
    gap: 0.3rem 0;
    padding: 0.5rem 0.6rem;
  }

  h1 {
    width: 100%;
    font-size: 1.15rem;
  }

  .group:not(.settings) { gap: 0 }

  .group .icon {
    width: 1.9rem;
    min-width: 0;
  }

  .play { width: 5.6rem }

  .lap {
    position: absolute;
    top: 0.6rem;
    right: 0.6rem;
    text-align: right;
  }

  .settings {
    flex-wrap: wrap;
    gap: 0.3rem 0.5rem;
    order: 1;
    width: 100%;
  }

  .ahead { margin-left: auto }

  .settings .slider {
    flex: 1 1 9rem;
    order: 1;
    min-width: 0;
  }
}
