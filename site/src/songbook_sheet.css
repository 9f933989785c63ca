.kept-song {
  --grid-ground: var(--card);
  min-width: 0;
}
