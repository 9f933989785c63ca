.scene {
  --light: calc(var(--dawn) * 100%);
  position: sticky;
  top: 0;
  display: grid;
  grid-template: auto minmax(0, 1fr) / minmax(0, 1fr);
  height: 100dvh;
  overflow: hidden;
  background: linear-gradient(
    color-mix(in oklab, #080d26, #35609f var(--light)),
    color-mix(in oklab, #182052, #e58f92 var(--light)) 45%,
    color-mix(in oklab, #3b3f7c, #ffcd80 var(--light)) 72%
  );
  transition: --dawn 2.5s ease-out;
}

header {
  z-index: 1;
  padding: 1.5rem 1.75rem 0;
}

h1 {
  margin: 0;
  font-size: clamp(1.5rem, 3.2vw, 3rem);
  line-height: 1.15;
}

h1 em {
  font-weight: 400;
  color: #ffdc9a;
}

header p { margin: 0.3rem 0 0; }

svg {
  width: 100%;
  height: 100%;
  overflow: visible;
}

@media (max-width: 860px) {
  .scene {
    position: relative;
    height: min(92vw, 48dvh);
    min-height: 16rem;
  }

  header { padding: 0.7rem 1rem 0; }

  header p { display: none; }
}
