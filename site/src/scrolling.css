.score {
  overflow: auto hidden;
  scroll-behavior: smooth;
  scroll-padding-left: var(--gutter);
  scrollbar-width: thin;
}

.sheet {
  min-width: calc(var(--gutter) + var(--beats-width));
  margin-right: 1rem;
}

/* The sunbeam lines up with the beats here, so they make room for the chart's figures. */
@media (width >= 1120px) {
  .sheet { min-width: 0 }
}

@media (prefers-reduced-motion: reduce) {
  .score { scroll-behavior: auto }
}
