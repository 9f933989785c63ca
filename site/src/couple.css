.mate { --sway: 4.1s; }

.bubble {
  fill: var(--voice);
  animation: pop 0.14s ease-out;
}

/* The neighbors are drawn small, but their calls still have to be read. */
.theirs .bubbles { scale: 1.65; }

.theirs .bubble { fill: #e3d5ff; }

text {
  font-size: 36px;
  font-weight: 800;
  text-anchor: middle;
  fill: var(--ink);
}

@keyframes pop {
  from { scale: 0.5; }
}
