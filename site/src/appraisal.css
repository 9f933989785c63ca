h3, p { margin: 0; }

.standing, .full { margin-top: 0.5rem; }

.medal {
  display: inline-flex;
  gap: 0.25rem;
  align-items: center;
  padding: 0.05rem 0.55rem;
  border-radius: 1rem;
  font-size: 0.85rem;
  font-weight: 700;
  white-space: nowrap;
  vertical-align: middle;
  color: var(--muted-foreground);
  background: #26403f;
}

.bronze, .silver, .gold { color: var(--ink); }

.bronze { background: #dd9f6b; }

.silver { background: #d3dae0; }

.gold { background: #ffd54f; }

.hints {
  display: grid;
  gap: 0.4rem;
  max-height: 14rem;
  padding: 0.8rem 1.2rem;
  border-radius: var(--radius);
  overflow-y: auto;
  background: var(--card);
}

.hints b { color: var(--voice); }

.whole, .standing b { white-space: nowrap; }
