.pearls { gap: 0.3rem }

.total, ul { color: var(--mist) }

ul {
  display: grid;
  gap: 1px;
  margin: 0;
  padding: 0;
  font-size: 12.5px;
}

li {
  display: flex;
  gap: 0.45rem;
  align-items: center;
  margin: 0;
}

b {
  color: var(--foam);
  white-space: nowrap;
}

.pearl {
  flex: none;
  width: 13px;
  height: 13px;
  border: 1px dashed var(--mist);
  border-radius: 50%;
}

.earned .pearl {
  border: none;
  background: radial-gradient(circle at 35% 30%, white 20%, #f3c9ec 60%, #a99ce8);
  box-shadow: 0 0 8px #f3c9ec;
}
