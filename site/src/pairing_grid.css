.scroller {
  position: relative;
  margin-inline: -4px;
  padding: 6px 6px 0 0;
  overflow-x: auto;
}

table {
  width: auto;
  border-collapse: separate;
  border-spacing: 4px;
}

tr { background: none; }

th, td {
  padding: 0;
  border: 0;
  text-align: center;
  vertical-align: middle;
  white-space: nowrap;
}

/* The beginnings stay in sight while a wide grid scrolls. */
tbody th {
  position: sticky;
  left: 0;
  z-index: 1;
}

/* The endings slide under the corner, along with their buttons, which stick out above them. */
thead td {
  position: sticky;
  left: 0;
  z-index: 2;
}

thead td::before {
  content: "";
  position: absolute;
  inset: -10px 0 -4px -4px;
  background: var(--grid-ground, var(--background));
}

.word, .silence {
  width: 5.5rem;
  padding: 0 0.45rem;
  border-radius: 8px;
  font-size: 0.85rem;
  font-weight: 600;
  letter-spacing: 0.03em;
  animation: sprout 0.35s ease-out;
}

.word {
  color: #dcf5dc;
  background: #1d4034;
}

.silence {
  color: var(--clash);
  background: var(--clash-ground);
}

.unsung {
  color: transparent;
  background: var(--card);
}

.word.sounding {
  color: var(--ink);
  background: var(--leaf);
  box-shadow: 0 0 14px #9be29b80;
}

.silence.sounding { box-shadow: inset 0 0 0 2px var(--clash); }

.tile {
  position: relative;
  border-radius: 8px;
  color: var(--voice);
  background: color-mix(in srgb, var(--voice) 13%, var(--background));
}

.tile.clashing { box-shadow: inset 0 0 0 2px var(--clash); }

.call {
  display: grid;
  gap: 0;
  justify-items: center;
  width: 100%;
  min-width: 3.9rem;
  padding: 0.25rem 0.5rem;
  font-weight: 700;
  line-height: 1.2;
  color: inherit;
  opacity: 1;
}

.remove {
  position: absolute;
  top: -6px;
  right: -5px;
  z-index: 1;
  display: grid;
  place-items: center;
  width: 22px;
  height: 22px;
  min-height: 0;
  padding: 0;
  border: 2px solid var(--background);
  border-radius: 50%;
  font-size: 0.7rem;
  color: var(--foreground);
  background: #35504c;
}

.remove:hover {
  color: var(--ink);
  background: var(--clash);
}

.aside { outline: 0; }

.aside button { color: var(--voice); }

@keyframes sprout {
  from { opacity: 0; scale: 0.7; }
}
