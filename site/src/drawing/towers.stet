// A small roof of banknotes rises past whatever is drawn above its house. It's brightest where it
// stands on the rafters, and sinks into a haze higher up, so that what's in front can be read.
import ./frame { Frame }

// How far above the eaves the haze is at its thickest.
const haze_height = 130.0

pub view NotePaper() {
  <pattern id="small-notes" width="18" height="20" patternUnits="userSpaceOnUse">
    <rect width="18" height="20" fill="#e6f0ff" stroke="none"/>
    for place in ["0 0", "9 10", "-9 10"] {
      <g transform="translate({place})" stroke="#4a78b5" stroke-width="0.6">
        <path d="M1 1h16v8H1z"/>
        <circle cx="9" cy="5" r="2"/>
      </g>
    }
  </pattern>
}

// The haze over a roof with this outline.
pub view Haze(outline: Str, frame: Frame) {
  <linearGradient
    id="haze-{frame.left}-{frame.eaves}"
    gradientUnits="userSpaceOnUse"
    x2="0"
    y1={frame.eaves}
    y2={frame.eaves - haze_height}
  >
    <stop offset="0.3" stop-opacity="0"/>
    <stop offset="0.65" stop-opacity="0.68"/>
    <stop offset="1" stop-opacity="0.85"/>
  </linearGradient>
  <path class="haze untouchable" d={outline} fill="url(#haze-{frame.left}-{frame.eaves})"/>
}
