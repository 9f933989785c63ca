p {
  margin: 0;
  color: var(--muted-foreground);
}
