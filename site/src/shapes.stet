// The shapes of window that the page is laid out for.
//
// A style sheet can't share a media query, so it writes one out after the shape's name, as in
// `@media /* phone */ (max-width: 640px)`. To change a shape, change it here, and shapes.tests then
// lists the copies that have to follow. Move the sizes in windows.tests too, which tries the page
// on either side of these, and any that README.md gives.

const phone_width = 640
const least_wide_width = 667
const small_width = 960

const is_wide = "(orientation: landscape) and (min-width: {least_wide_width}px)"

// Every window is either wide or upright, and the other shapes refine those.
pub table Shape | query: Str {
  // The story is beside the drawing.
  wide          | is_wide
  // A wide window that has to trim what's around the two.
  small_wide    | "{is_wide} and ((max-width: {small_width}px) or (max-height: 624px))"
  // A small, wide window that has no room for the line under the title.
  phone_on_side | "{is_wide} and (max-width: {small_width}px) and (max-height: 450px)"
  // The story is below the drawing, and the page scrolls.
  upright       | "(width < {least_wide_width}px), (orientation: portrait)"
  // An upright window in which drawing/layout.stet draws a narrower week, with no margins. Here and
  // in `upright`, app.css gives the stage that drawing's proportions.
  phone         | "(max-width: {phone_width}px)"
  // Any other upright window.
  tablet        | "(width > {phone_width}px) and ((width < {least_wide_width}px) or (orientation: portrait))"
  // A window of either kind whose panels have to be set closer.
  low           | "(max-height: 740px)"
}
