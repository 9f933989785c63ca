@import "stet/look";

@palette { color: #f6b94b; gray: neutral }

:root {
  --radius: 10px;
  --font-size: 15px;
  --font-heading: "Iowan Old Style", Palatino, Georgia, serif;
  --background: light-dark(#fff, #0c1c1d);
  --foreground: light-dark(#111, #f1efe2);
  --card: light-dark(#fff, #152b2b);
  --muted-foreground: light-dark(#555, #a3b8b0);
  --ink: #12201f;
  --leaf: #9be29b;
  --clash: #ff9d94;
  --clash-ground: #3d2024;
}

/* Each gibbon has a color, which follows its calls everywhere. */
.beginning { --voice: #86dcf0; }

.ending { --voice: #ffcf6e; }

/* Declaring this lets the sky fade from one time to the next. */
@property --dawn {
  syntax: "<number>";
  inherits: true;
  initial-value: 0;
}

main {
  display: grid;
  grid-template-columns: minmax(0, 9fr) minmax(0, 11fr);
  align-items: start;
}

.desk {
  display: flex;
  flex-direction: column;
  gap: 0.9rem;
  min-width: 0;
  min-height: 100dvh;
  padding: 1rem 1.5rem 1.5rem;
  outline: 0;
}

.desk > header { --gap: 0.15rem; }

.desk > header h2 {
  margin: 0 auto 0 0;
  font-size: 1.25rem;
}

.finale button {
  height: 2.75rem;
  padding-inline: 1.2rem;
  font-weight: 700;
}

dialog {
  /* A data table takes its ground, its lines and its rows' highlight from these. */
  --popover: #152b2b;
  --border: #26403f;
  --muted: #1b3534;
  --grid-ground: var(--popover);
  background: var(--popover);
}

dialog p { color: inherit; }

dialog h2 { outline: 0; }

dialog.sheet { width: min(42rem, 100vw - 1.5rem); }

.lessons {
  display: grid;
  grid-template-columns: 1fr 1fr;
  gap: 0.9rem;
}

@media (max-width: 860px) {
  main { display: block; }

  .desk {
    min-height: 0;
    padding: 0.9rem;
  }
}

/* This keeps the toolbar to one row on a phone. */
@media (max-width: 480px) {
  .desk > header h2 { font-size: 1.1rem; }

  .desk > header > .small {
    padding-inline: 0.2rem;
    font-size: 0.85rem;
  }
}

@media (prefers-reduced-motion: reduce) {
  * {
    animation: none !important;
    transition: none !important;
  }
}
