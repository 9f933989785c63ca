.verdict {
  display: grid;
  gap: 0.7rem;
  padding: 1rem 1.2rem;
  border-radius: var(--radius);
  outline: 0;
  background: var(--card);
}

.verdict.won { background: linear-gradient(110deg, #5c4216, #1d4034); }

h2, h3, p { margin: 0; }

h2 { font-size: 1.6rem; }

.won h2 { color: #ffdc9a; }

.songs {
  display: flex;
  flex-wrap: wrap;
  gap: 1rem 1.75rem;
}

.songs > div { min-width: 0; }
