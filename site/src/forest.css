.lit {
  fill: color-mix(in oklab, var(--by-night), var(--by-day) calc(var(--dawn) * 100%));
}

.far { --by-night: #222f5c; --by-day: #d99f8f; }

.middle { --by-night: #192b4b; --by-day: #8fa088; }

.near { --by-night: #112638; --by-day: #4f8266; }

.distant { --by-night: #0b1b29; --by-day: #35604c; }

.bark { --by-night: #171522; --by-day: #54382b; }

.leaves { --by-night: #133c3c; --by-day: #3f8545; }

.shade { --by-night: #0a1c20; --by-day: #1b4a33; }

.vine {
  fill: none;
  stroke: #1c4a3a;
  stroke-width: 4;
  stroke-linecap: round;
}

.stars {
  fill: #f4f1dc;
  opacity: calc(1 - var(--dawn) * 1.4);
}

.sun { translate: 0 calc(var(--dawn) * var(--dawn) * -330px); }

.firefly {
  fill: #f4ffa8;
  stroke: #e4ff7040;
  stroke-width: 9;
  animation: drift 3s ease-in-out infinite alternate;
}

@keyframes drift {
  to { opacity: 0.3; translate: 9px -14px; }
}
