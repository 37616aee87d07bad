.counts { gap: 0.3rem }

.counts :global([role="tablist"]) { border: none }

.counts :global([role="tab"]) {
  min-height: 1.9rem;
  padding-block: 0;
  font-size: 12px;
}

.counts :global([role="tabpanel"]) {
  display: grid;
  grid-template-columns: minmax(0, 1fr);
  gap: 0.4rem;
  padding: 0;
}

.subject {
  color: var(--sun);
  font-variant-numeric: tabular-nums;
}

.tallies {
  margin-inline: 0;
  padding-inline: 0;
  border: none;
  border-radius: 0;
  background: none;
}

/* The columns keep their widths, so that the figures don't jump about as the loop plays. */
.tallies :global(table) {
  width: 100%;
  min-width: 0;
  table-layout: fixed;
  font-size: 12px;
}

.tallies :global(:is(th, td)) {
  height: 22px;
  padding: 0 3px;
  vertical-align: middle;
  border-color: rgb(255 255 255 / 0.08);
  background: none;
  font-size: 12px;

  /* A count that's too long for its column takes two lines, and is never cut short. */
  line-height: 1.15;
  white-space: normal;
}

.tallies :global(th) { color: var(--mist) }
.tallies :global(th:nth-child(1)) { width: 32px }
.tallies :global(th:nth-child(4)) { width: 21% }
.tallies :global(th:nth-child(5)) { width: 46px }
.tallies :global(th:nth-child(6)) { width: 66px }

.tallies :global(th button) {
  min-height: 0;
  margin: 0;
  padding: 0;
  font-size: inherit;
}

.tallies :global(tr:has(.played) td) { background: rgb(255 217 104 / 0.16) }

.played { color: var(--sun) }

.chance {
  display: block;
  padding-right: 2px;
  border-radius: 3px;
  background: linear-gradient(to right, rgb(111 227 193 / 0.5) var(--share), transparent 0);
}

small, .footnote {
  color: var(--mist);
  font-size: 11px;
}

small { white-space: nowrap }

.footnote { line-height: 1.35 }

@media (width < 400px) {
  .counts { padding-inline: 0.5rem }

  .tallies :global(:is(th, td)) { padding: 0 2px }
  .tallies :global(th) { font-size: 11px }
  .tallies :global(th:nth-child(1)) { width: 28px }
  .tallies :global(th:nth-child(5)) { width: 42px }
  .tallies :global(th:nth-child(6)) { width: 60px }
}
