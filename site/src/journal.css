h3 {
  margin: auto 0 0;
  padding-top: 1rem;
  font-size: 0.85rem;
  color: var(--muted-foreground);
}

ol {
  display: grid;
  grid-template-columns: repeat(auto-fit, minmax(5.5rem, 1fr));
  gap: 0.5rem 0.3rem;
  margin: -0.4rem 0 0;
  padding: 0;
  list-style: none;
}

li {
  display: flex;
  gap: 0.25rem;
  align-items: center;
  justify-content: center;
  margin: 0;
  padding-top: 0.35rem;
  border-top: 3px solid #26403f;
  font-size: 0.85rem;
  color: var(--muted-foreground);
}

.current { color: #ffdc9a; }

.beaten { color: var(--leaf); }

.current, .beaten { border-color: currentColor; }
