// The scenery. Its style sheet colors it by --dawn, which goes from 0 at night to 1 at sunrise.
import ./outlines { foliage, ridge, scatter }

pub view Sky() {
  <defs>
    <radialGradient id="glow">
      <stop offset="0" stop-color="#fff0b8" stop-opacity="0.95"/>
      <stop offset="0.35" stop-color="#ffb765" stop-opacity="0.45"/>
      <stop offset="1" stop-color="#ff8d5c" stop-opacity="0"/>
    </radialGradient>
  </defs>
  <g class="stars">
    for i, (x, y) in scatter(110, 5) key i {
      <circle cx={x * 1400.0 - 300.0} cy={y * 900.0 - 400.0} r={0.9 + F64(i % 3) * 0.5}/>
    }
    <path d="M690 130 a38 38 0 1 0 36 54 a33 33 0 0 1 -36 -54"/>
  </g>
  <g class="sun">
    <circle cx="610" cy="680" r="430" fill="url(#glow)"/>
    <circle cx="610" cy="680" r="62" fill="#fff6d2"/>
  </g>
}

pub view Hills() {
  <path class="lit far" d={ridge(520.0, 34.0, 9.0, 4)}/>
  <path class="lit middle" d={ridge(610.0, 24.0, 20.0, 2)}/>
  <path class="lit near" d={ridge(700.0, 16.0, 38.0, 6)}/>
}

pub view NeighborsTree() {
  <g class="lit distant">
    <path d="M762 820 Q782 640 770 530 Q690 538 548 524 Q690 524 768 510 Q764 460 748 420 L764 416 Q792 480 796 560 Q806 700 800 820Z"/>
    <path d={foliage(790.0, 410.0, 75.0, 11)}/>
    <path d={foliage(545.0, 520.0, 30.0, 12)}/>
  </g>
}

pub view HomeTree() {
  <path class="lit shade" d={foliage(20.0, 120.0, 150.0, 1)}/>
  <g class="lit bark">
    <path d="M5 820 Q55 600 38 380 Q30 240 5 130 L42 120 Q70 190 80 250 Q100 180 150 130 L164 142 Q116 210 104 300 Q96 560 125 820Z"/>
    <path d="M90 312 Q200 268 330 276 Q460 284 580 252 Q470 300 330 298 Q200 292 95 356Z"/>
  </g>
  <path class="vine" d="M128 318 Q112 440 138 520 Q152 590 128 660 M20 200 Q-14 340 8 470"/>
  <g class="lit leaves">
    <path d={foliage(140.0, 110.0, 100.0, 2)}/>
    <path d={foliage(25.0, 110.0, 95.0, 7)}/>
    <path d={foliage(-10.0, 190.0, 90.0, 3)}/>
    <path d={foliage(580.0, 252.0, 58.0, 4)}/>
  </g>
}

pub view Undergrowth() {
  <g class="lit shade">
    <path d={ridge(785.0, 8.0, 60.0, 3)}/>
    for i, x in [30.0, 230.0, 520.0, 780.0] key i { <path d={foliage(x, 780.0, 115.0, 20 + i)}/> }
  </g>
}

pub view Fireflies(count: Size) {
  for i, (x, y) in scatter(count, 9) key i {
    <circle
      class="firefly"
      cx={120.0 + x * 440.0}
      cy={330.0 + y * 370.0}
      r="3"
      style.animation-delay="{-i * 370}ms"
    />
  }
}
