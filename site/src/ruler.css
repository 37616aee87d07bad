.ruler {
  display: grid;
  grid-template-columns: var(--gutter) repeat(8, minmax(0, 1fr));
}

.bar {
  display: flex;
  gap: 0.2rem;
  align-items: center;
  height: 24px;
  min-height: 0;
  padding: 0 0.5rem;
  border-radius: 0;
  box-shadow: inset 1px 0 rgb(255 255 255 / 0.16);
  color: #cdeef5;
  font-size: 12px;
}

.bar:hover { background: rgb(255 255 255 / 0.12) }
