// A gibbon that hangs by one hand from the origin, and faces right. Its style sheet poses it.

pub type Mood = calm | singing | awkward | proud | glum

pub view Gibbon(coat: Literal, mood: Mood) {
  <g class="gibbon {mood.name}" style.color={coat}>
    <path class="limb far" d="M30 182 Q58 176 66 190 Q62 212 54 228"/>
    <path class="paw" d="M54 228 l13 8"/>
    <path class="limb" d="M0 4 Q-16 58 4 122"/>
    <path class="paw" d="M0 6 q-2 -18 10 -16"/>
    <g class="free-arm">
      <path class="limb" d="M46 126 Q78 150 80 176 Q84 200 90 218"/>
      <path class="paw" d="M90 218 q5 12 -2 19"/>
    </g>
    <path class="fur" d="M-3 122 Q24 100 53 120 Q60 160 42 192 Q22 208 4 190 Q-10 158 -3 122"/>
    <ellipse class="belly" cx="28" cy="158" rx="15" ry="26"/>
    <path class="limb" d="M14 188 Q36 194 38 210 Q28 228 20 244"/>
    <path class="paw" d="M20 244 l13 9"/>
    <g transform="translate(34 92)"><Head/></g>
  </g>
}

view Head() {
  <g class="head">
    <circle class="throat" cx="6" cy="28" r="15"/>
    <path
      class="fur"
      d="M-30 4 Q-33 -24 -10 -30 l3 -7 l5 6 l6 -7 l3 8 Q33 -25 31 4 Q28 30 0 30 Q-27 30 -30 4"
    />
    <path class="ruff" d="M4 -15 Q-16 -26 -20 -4 Q-21 24 4 27 Q28 24 27 -4 Q24 -26 4 -15"/>
    <path
      class="face"
      d="M4 -9 Q-12 -18 -14 -3 Q-14 6 -8 10 Q-7 22 4 22 Q16 22 16 10 Q22 6 22 -3 Q20 -18 4 -9"
    />
    <g class="eyes">
      for x in [-4, 13] {
        <circle cx={x} cy="-3" r="5" fill="#fff6e4"/>
        <circle class="pupil" cx={x + 1} cy="-3" r="3.5"/>
      }
    </g>
    <path class="line" d="M2 6 l1 1 M7 6 l-1 1"/>
    <path class="line smile" d="M-1 13 q5.5 5 11 0"/>
    <ellipse class="mouth" cx="4.5" cy="15" rx="5" ry="6"/>
    <path class="sweat" d="M32 -30 q9 13 0 15 q-9 -2 0 -15"/>
  </g>
}
