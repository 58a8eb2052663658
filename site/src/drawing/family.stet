// The Brandls at their table. Each figure stands on y = 0, and a seated adult faces right.

pub view Anton(is_glad: Bool) {
  <Chair/>
  <path
    class="solid"
    d="M-13 -37C-17 -55 -14 -76 -3 -85L7 -84C14 -74 13 -58 11 -48L30 -47Q37 -46 36 -38L34 -7L45 -3V0H24L23 -34Z"
  />
  <path class="fine" d="M-13 -47L11 -49M-5 -83Q-9 -65 -7 -48M24 -7H34"/>
  <path class="solid" d="M-2 -75Q2 -58 12 -54H39Q45 -57 38 -61L17 -62L8 -77"/>
  <g transform="translate(5 -97) rotate({bow(is_glad)})">
    <Profile/>
    <path class="solid" d="M-13 -3Q-13 -16 2 -14Q10 -13 11 -8L19 -5Z"/>
    <path d="M5 6q3 -3 7 0" stroke-width="2.4"/>
  </g>
}

pub view Ilka(is_glad: Bool) {
  <Chair/>
  <path class="solid" d="M22 -9V0H38Q36 -4 29 -4V-9"/>
  <path
    class="solid"
    d="M-12 -36C-13 -55 -12 -74 -2 -82L6 -81C14 -72 12 -60 9 -50Q30 -50 34 -41L38 -11Q24 -5 10 -11L9 -34Z"
  />
  <path class="fine" d="M-11 -51H9M-12 -51l-6 -4v8zM17 -36L18 -11M26 -38L29 -11"/>
  <path class="solid" d="M-2 -73Q2 -57 11 -54H37Q43 -57 36 -60L16 -61L7 -75"/>
  <g transform="translate(4 -94) rotate({bow(is_glad)})">
    <circle class="solid" cx="-14" cy="-6" r="6"/>
    <Profile/>
    <path d="M8 -9Q2 -2 -5 -1L-8 8M3 -11Q-2 -6 -10 -5"/>
    <path d={if is_glad { "M5 5q2 3 5 2" } else { "M6 7h4" }}/>
  </g>
}

// The degrees by which an adult's head is bowed.
fn bow(is_glad: Bool) -> Int {
  if is_glad { -3 } else { 14 }
}

view Profile() {
  <path class="solid" d="M11.5 -3A12 12 0 1 0 11.3 4L14.5 2.5Z"/>
  <path d="M6 -1v.6" stroke-width="2"/>
}

view Chair() {
  <path d="M-21 0L-18 -33L-23 -82M-18 -33H13L15 0M-19 -14H14"/>
}

pub view Mira(is_glad: Bool) {
  <path d="M-5 -44V-9h-5M5 -44V-9h5"/>
  <path class="solid" d="M-12 -46L-15 -29H15L12 -46M-16 -52Q-16 -74 0 -74T16 -52"/>
  <path class="fine" d="M-6 -73L0 -66L6 -73M-9 -62V-52M9 -62V-52"/>
  <g transform="translate(0 -85)">
    <Face is_glad={is_glad}/>
    <path d="M-11 -1Q-3 -3 0 -10Q3 -3 11 -1"/>
    <path d="M-12 2L-16 18M12 2L16 18" stroke-width="3.5" stroke-dasharray="1 4"/>
  </g>
}

pub view Pim(is_glad: Bool) {
  <path d="M-5 -44L-7 -22h-5M5 -44L9 -24l5 -1"/>
  <path class="solid" d="M-13 -52Q-13 -65 0 -65T13 -52"/>
  <path d="M11 -58L20 -63L22 -74"/>
  <ellipse cx="22.5" cy="-78" rx="2.5" ry="4"/>
  <g transform="translate(0 -75)">
    <Face is_glad={is_glad}/>
    <path d="M-8 -7q5 3 12 -3M0 -11l-2 -5M2 -11l3 -5"/>
  </g>
}

view Face(is_glad: Bool) {
  <circle class="solid" r="11"/>
  <path d="M-4 0v.6M4 0v.6" stroke-width="2"/>
  <path d={if is_glad { "M-3.5 5q3.5 3.5 7 0" } else { "M-2.5 6.3q2.5 -1 5 0" }}/>
}

pub view Cat() {
  <path
    class="solid"
    d="M-12 0C-16 -12 -8 -22 0 -23L-1 -37L5 -32H10L15 -37V-26Q15 -21 10 -19L11 0Z"
  />
  <path d="M-12 -1C-28 0 -18 -14 -26 -18M5 -27h.1M11 -27h.1M4 -12V0"/>
}
