/* The least height stops the grid below from jumping at each move. */
.remarks {
  display: grid;
  gap: 0.4rem;
  align-content: center;
  min-height: 5.25rem;
  padding: 0.6rem 1rem;
  border-radius: var(--radius);
  outline: 0;
  background: var(--card);
}

.remarks:has(.clash) { background: var(--clash-ground); }

p { margin: 0; }

.fit b { color: var(--leaf); }

.clash b { color: var(--clash); }

button {
  height: auto;
  border: 1px solid var(--clash);
  background: transparent;
  white-space: normal;
}
