/* The pages scroll, and Close stays below them. They reach the sheet's edges, which leaves room
   for a scrollbar and for the focus's ring. */
.songbook[open] {
  display: flex;
  flex-direction: column;
  gap: 0;
  padding: 0;
}

.songbook > button {
  flex: none;
  align-self: start;
  margin: 0.6rem 1.5rem;
}

.pages {
  position: relative;
  display: flex;
  flex-direction: column;
  gap: 0.6rem;
  min-height: 0;
  margin: 0;
  padding: 1.25rem 1.5rem 0;
  border-bottom: 1px solid var(--border);
  overflow-y: auto;
}

.pages > :global(*) {
  flex: none;
  margin-block: 0;
}

.kept-song {
  min-width: 0;
  padding-bottom: 0.5rem;
}
