form {
  display: grid;
  gap: 0.4rem;
  min-width: 0;
}

label {
  display: block;
  font-weight: 400;
}

label b { color: var(--voice); }

.entry {
  display: flex;
  gap: 0.4rem;
}

.entry input {
  width: 100%;
  min-width: 0;
  height: 2.75rem;
  font-size: 1.1rem;
  font-weight: 700;
  text-transform: uppercase;
  color: var(--voice);
}

.entry input::placeholder {
  font-size: 0.85rem;
  font-weight: 400;
}

.entry button {
  height: 2.75rem;
  border: 0;
  font-weight: 700;
  color: var(--ink);
  background: var(--voice);
}

.ideas {
  display: flex;
  flex-wrap: wrap;
  gap: 0 0.75rem;
  align-items: center;
  justify-content: space-between;
  color: var(--muted-foreground);
}

.ideas button {
  min-height: 1.6rem;
  font-size: 0.85rem;
  color: var(--voice);
}
