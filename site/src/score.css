.score {
  overflow: auto hidden;
  scroll-behavior: smooth;
  scroll-padding-left: var(--gutter);
  scrollbar-width: thin;
}

.sheet {
  min-width: calc(var(--gutter) + var(--beats-width));
  margin-right: 1rem;
}

@media (prefers-reduced-motion: reduce) {
  .score { scroll-behavior: auto }
}
