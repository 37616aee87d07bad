.counts { gap: 0.3rem }

.counts :global([role="tablist"]) { border: none }

.counts :global([role="tab"]) {
  min-height: 1.9rem;
  padding-block: 0;
  font-size: 12px;
}

.counts :global([role="tabpanel"]) {
  display: grid;
  grid-template-columns: minmax(0, 1fr);
  gap: 0.4rem;
  padding: 0;
}

.subject {
  color: var(--sun);
  font-variant-numeric: tabular-nums;
}

.tallies {
  border: none;
  border-radius: 0;
  background: none;
}

/* The columns keep their widths, so that the figures don't jump about as the loop plays. */
.tallies :global(table) {
  width: 100%;
  min-width: 330px;
  table-layout: fixed;
  font-size: 12px;
}

.tallies :global(:is(th, td)) {
  height: 22px;
  padding: 0 3px;
  vertical-align: middle;
  border-color: rgb(255 255 255 / 0.08);
  background: none;
  font-size: 12px;
}

.tallies :global(th) { color: var(--mist) }
.tallies :global(th:nth-child(1)) { width: 9% }
.tallies :global(th:nth-child(2)) { width: 21% }
.tallies :global(th:nth-child(5)) { width: 13% }

.tallies :global(th button) {
  min-height: 0;
  margin: 0;
  padding: 0;
  font-size: inherit;
}

.tallies :global(tr:has(.played) td) { background: rgb(255 217 104 / 0.16) }

.played { color: var(--sun) }

.chance {
  display: block;
  padding-right: 2px;
  border-radius: 3px;
  background: linear-gradient(to right, rgb(111 227 193 / 0.5) var(--share), transparent 0);
}

small, .footnote {
  color: var(--mist);
  font-size: 11px;
}

.footnote { line-height: 1.35 }
