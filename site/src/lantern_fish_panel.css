.lantern-fish-panel {
  display: flex;
  flex-wrap: wrap;
  grid-column: 1 / -1;
  gap: 0.4rem 0.8rem;
  align-items: center;
  order: -2;
  padding-block: 0.55rem;
}

h2 { flex: 1 1 auto }

.notes {
  display: grid;
  flex: 1 1 100%;
  grid-template-columns: repeat(8, minmax(0, 1fr));
  gap: 0.3rem;
}

.note {
  flex-direction: column;
  gap: 0;
  height: auto;
  padding: 0.25rem 0;
  border: 1px solid var(--tone);
  font-weight: 400;
  font-variant-numeric: tabular-nums;
  line-height: 1.2;
  white-space: normal;
}

.note small { color: color-mix(in srgb, var(--tone) 70%, white) }

/* The counts are beside it here. The button to remove a fish comes and goes, and moves no other. */
@media (width >= 1120px) {
  .lantern-fish-panel { grid-area: 1 / 1 / auto / 3 }

  h2 { order: -2; flex-basis: 0 }

  .remove { order: -1 }
}

@media (width < 640px) {
  .notes { grid-template-columns: repeat(4, minmax(0, 1fr)) }
}
