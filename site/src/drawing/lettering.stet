// Handwritten notes. They're drawn stroke by stroke, so they look the same on every device.
import ./alphabet

const letter_gap = 1.9
const line_height = 22.0

type Letter { strokes: Text, placement: Text }
type Line { letters: List<Letter>, width: F64 }

fn set_line(text: Str) -> Line {
  var letters = List<Letter>(), x = 0.0
  for letter in text.chars {
    (width, strokes) = alphabet.glyph(letter) else panic("the alphabet has no {letter}")

    // No hand keeps quite to the line, or to one slant.
    wobble = (x * 1.7 + F64(text.size)).sin()
    placement = "translate({(x + 2.0).to_fixed(1)} {(wobble * 0.35).to_fixed(2)}) skewX({(wobble * 2.0 - 7.0).to_fixed(1)})"
    letters.push(Letter { strokes, placement })
    x += width + letter_gap
  }

  Line { letters, width: x }
}

pub fn can_write(text: Str) -> Bool { text.chars.all(letter => alphabet.glyph(letter) is not none) }

view Strokes(line: Line) {
  for i, letter in line.letters key i { <path d={letter.strokes} transform={letter.placement}/> }
}

// A line of writing inside a drawing, centered on `x`, with its baseline at `y`.
pub view Label(text: Str, x: F64, y: F64, size: F64 = 0.8) {
  live line = set_line(text)

  <g
    class="hand"
    role="img"
    aria-label={text}
    transform="translate({x - @line.width * size / 2.0} {y - 14.0 * size}) scale({size})"
  >
    <Strokes line={@line}/>
  </g>
}

// Writing among HTML. Each word is its own picture, so that the lines wrap.
pub view Writing(text: Str) {
  <span class="sr-only">{text}</span>
  <span class="writing" aria-hidden="true">
    for i, word in text.words().list() key i {
      line = set_line(word)
      <svg
        class="hand"
        viewBox="0 -1 {line.width} {line_height}"
        style.width="{line.width / 17.0}em"
      >
        <Strokes line={line}/>
      </svg>
    }
  </span>
}

expect set_line("il").width.is_near(1.8 + 2.0 + 2.0 * letter_gap, 0.001)
expect can_write("Pim’s 2 loaves, at last!") and not can_write("50%")
