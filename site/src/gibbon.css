/* The rim is pale against the night and dark against the sunrise, so every coat shows. */
.gibbon {
  filter: drop-shadow(0 0 2px color-mix(in srgb, #bfeaff, #2a1206 calc(var(--dawn) * 100%)));
  animation: sway var(--sway, 3.4s) ease-in-out infinite alternate;
}

.fur { fill: currentColor; }

.limb, .paw, .line {
  fill: none;
  stroke-linecap: round;
  stroke-linejoin: round;
}

.limb { stroke: currentColor; stroke-width: 16; }

.far { stroke: color-mix(in srgb, currentColor 80%, black); }

.paw { stroke: #f7eedb; stroke-width: 12; }

.ruff { fill: #f7eedb; }

.belly { fill: #fff; opacity: 0.1; }

.face { fill: #3a2c2c; }

.pupil { fill: #150d0b; }

.line { stroke: #c9a79b; stroke-width: 1.6; }

.eyes { animation: blink calc(var(--sway, 3.4s) * 1.7) infinite; }

.mouth { fill: #160708; stroke: #e08c86; stroke-width: 2; }

.throat { fill: color-mix(in srgb, currentColor 55%, #f0a08c); }

.sweat { fill: #b9ecff; }

.mouth, .throat, .sweat, .smile {
  transform-box: fill-box;
  transform-origin: center;
  transition: scale 0.08s;
}

.mouth, .throat, .sweat, .singing .smile { scale: 0; }

.singing .mouth, .singing .throat, .awkward .sweat { scale: 1; }

.head, .free-arm { transition: rotate 0.22s ease-out; }

.free-arm { transform-origin: 46px 126px; }

.singing .head { rotate: -16deg; }

.singing .free-arm { rotate: -22deg; }

.awkward .smile { scale: 0.8 -0.4; }

.awkward .pupil { translate: -2.5px 0; }

.proud .free-arm { animation: wave 0.6s ease-in-out infinite alternate; }

.glum .head { rotate: 18deg; }

.glum .smile { scale: 1 -1; }

@keyframes sway {
  from { rotate: -2deg; }
  to { rotate: 4deg; }
}

@keyframes wave {
  from { rotate: -88deg; }
  to { rotate: -108deg; }
}

@keyframes blink {
  0%, 95%, 100% { scale: 1; }
  97.5% { scale: 1 0.1; }
}
