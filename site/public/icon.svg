<svg xmlns="http://www.w3.org/2000/svg" viewBox="-28 -30 64 64">
  <circle cx="4" cy="2" r="32" fill="#d8923c"/>
  <path fill="#f7eedb" d="M4 -15Q-16 -26 -20 -4Q-21 24 4 27Q28 24 27 -4Q24 -26 4 -15"/>
  <path fill="#3a2c2c" d="M4 -9Q-12 -18 -14 -3Q-14 6 -8 10Q-7 22 4 22Q16 22 16 10Q22 6 22 -3Q20 -18 4 -9"/>
  <circle cx="-4" cy="-3" r="3" fill="#fff"/>
  <circle cx="13" cy="-3" r="3" fill="#fff"/>
  <circle cx="4" cy="14" r="4" fill="#e08c86"/>
</svg>
