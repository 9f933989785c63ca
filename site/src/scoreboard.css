.scoreboard {
  display: grid;
  grid-template-columns: 1fr 0.9fr 1fr;
  gap: 0.5rem;
  align-items: end;
}

p {
  display: grid;
  margin: 0;
}

small { color: var(--muted-foreground); }

.score span { font-weight: 600; }

.score b {
  font-size: 2.6rem;
  font-variant-numeric: tabular-nums;
  line-height: 1.05;
}

.ours b { color: var(--leaf); }

.flawed, .ours:has(.flawed) b { color: var(--clash); }

.theirs, .best { text-align: right; }

.clock {
  gap: 0.3rem;
  text-align: center;
}

.clock b {
  font-size: 1.3rem;
  white-space: nowrap;
}

.track, .track span {
  display: block;
  height: 6px;
  border-radius: 3px;
  background: #26403f;
}

.track span {
  background: linear-gradient(90deg, #6d6fc4, #e58f92, #ffcd80);
  transition: width 0.6s;
}
