@import "stet/look";

@palette { color: #f6b94b }

:root, .dark {
  --radius: 10px;
  --font-size: 15px;
  --font-heading: "Iowan Old Style", Palatino, Georgia, serif;
  --background: #0c1c1d;
  --foreground: #f1efe2;
  --card: #152b2b;
  --muted-foreground: #a3b8b0;
  --ink: #12201f;
  --leaf: #9be29b;
  --clash: #ff9d94;
  --clash-ground: #3d2024;
}

/* Each gibbon has a color, which follows its calls everywhere. */
.beginning { --voice: #86dcf0; }

.ending { --voice: #ffcf6e; }

.desk {
  display: flex;
  flex-direction: column;
  gap: 0.9rem;
  min-width: 0;
  padding: 1.25rem 1.5rem;
}

.lessons {
  display: grid;
  grid-template-columns: 1fr 1fr;
  gap: 0.9rem;
}

@media (prefers-reduced-motion: reduce) {
  * {
    animation: none !important;
    transition: none !important;
  }
}
