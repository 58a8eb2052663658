// The two ends of the pay's journey, which stand on either side of the house, on y = 0.

pub view Gate(is_ilka_waiting: Bool) {
  <g class="scenery">
    <path
      class="fine"
      d="M4 -88V-122L28 -106V-122L52 -106V-122L76 -106M78 -88L81 -168H91L94 -88M80 -160H92"
    />
    <path class="fine" d="M85 -174q-4 -10 -16 -8t-18 -5t-20 -3"/>
    <path d="M0 0V-88H104V0M0 -70H104M7 0V-70M97 0V-70"/>
    <path class="fine" d="M15 0V-62M23 0V-60M31 0V-58M39 0V-56M7 -48H39M7 -10H39"/>
    <text class="centered sign" x="52" y="-75">"enamel works"</text>
  </g>
  <g transform="translate(64)">
    <circle cy="-49" r="6"/>
    if is_ilka_waiting {
      <circle cx="7" cy="-52" r="3"/>
      <path d="M-2 -43L-4 -31L-10 -8H11L5 -31L3 -43M-3 -8V0h-4M4 -8V0H1M-3 -39L-11 -34L-20 -37M4 -39L16 -30"/>
      <path d="M11 -21h17l-2 10h-13zM13 -21q3 -17 13 0"/>
    } else {
      <path d="M-7 -52H11M-4 -42H5L6 -22H-6zM-3 -22L-8 0h5M3 -22L9 0h5M-4 -40L-10 -25M5 -40L12 -28M10 -28h9v6h-9z"/>
    }
  </g>
}

pub view Bakery(price: Int) {
  <g class="scenery">
    <path d="M0 0V-108L49 -130L98 -108V0M0 -108H98M0 -90H98M68 0V-40H90V0M8 -40H60V-12H8z"/>
    <path class="fine" d="M13 -16c0 -12 19 -12 19 0zM36 -16c0 -12 19 -12 19 0zM72 -20h2"/>
    <text class="centered sign" x="49" y="-95">"Lenz, baker"</text>
    <text class="centered sign" x="49" y="-71">"one loaf"</text>
  </g>
  <text id="price" class="centered sign" x="49" y="-55" font-weight="bold">
    {price.with_commas()}
  </text>
}
