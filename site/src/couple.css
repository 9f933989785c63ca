.mate { --sway: 4.1s; }

.bubble {
  fill: var(--voice);
  animation: pop 0.14s ease-out;
}

.theirs .bubble { fill: #fff7e8; }

text {
  font-size: 36px;
  font-weight: 800;
  text-anchor: middle;
  fill: var(--ink);
}

@keyframes pop {
  from { scale: 0.5; }
}
