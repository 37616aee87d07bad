ol {
  display: grid;
  gap: 0.3rem;
  margin: 0;
  padding-left: 1.3rem;
}

li { margin: 0 }

li::marker, b { color: var(--sun) }

.offer {
  display: flex;
  gap: 0.9rem;
  align-items: center;
}

.offer strong {
  display: block;
  font-size: 1.15rem;
}

.portrait { width: 3.8rem }

.choices {
  display: flex;
  gap: 0.4rem;
}

.choices > * {
  flex: 1;
  min-width: 0;
}

.accept {
  border: none;
  color: var(--abyss);
  background: var(--coral);
  font-weight: 700;
}

.accept:hover:enabled { background: #ff9b8b }

.accept:disabled {
  color: var(--mist);
  background: var(--secondary);
  opacity: 1;
}

.prospects {
  display: grid;
  grid-template-columns: repeat(auto-fit, minmax(178px, 1fr));
  gap: 0 0.3rem;
  margin: 0;
  padding: 0;
  color: var(--mist);
  font-size: 11.5px;
  font-variant-numeric: tabular-nums;
  list-style: none;
}

.chosen { color: var(--sun) }

.outlook { color: var(--mist) }

.slider {
  padding-top: 0.5rem;
  border-top: 1px solid rgb(255 255 255 / 0.14);
}
