.help {
  display: grid;
  gap: 0.7rem;
  width: min(40rem, 100% - 2rem);
}

.help > * { margin: 0 }

.help p { color: var(--foam) }

h2 { outline: none }

b { color: var(--sun) }

button { justify-self: end }
