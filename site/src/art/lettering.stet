// Words painted in enamel: a shade, the body of each stroke, and the streaks that bristles leave.
import ./alphabet

// The height is set by the font size, and the colors by `color` and `--shade`.
pub view Lettering(text: Str) {
  live line = alphabet.lay_out(text)

  <span class="lettering">
    <span class="sr-only">{text}</span>
    <svg viewBox="-4 -4 {@line.width * stretch + 14.0} 30" aria-hidden="true">
      <Strokes line={@line}/>
    </svg>
  </span>
}

// Lettering inside a drawing, centered on (0, y), and no wider than `width`.
pub view PaintedWord(text: Str, y: F64, width: F64, height: F64) {
  live line = alphabet.lay_out(text)
  live natural = @line.width * stretch + 3.0
  live squeeze = min(width / @natural, height / 20.0)

  <g transform="translate(0 {y}) scale({@squeeze} {height / 20.0}) translate({-@natural / 2.0} -10)">
    <Strokes line={@line}/>
  </g>
}

// Stretching a round stroke sideways makes its uprights thick and its bars thin, as a flat brush
// does.
const stretch = 1.3

type Coat = shade | body | streak

view Strokes(line: alphabet.Line) {
  <g class="brush" transform="translate(3 0) skewX(-8) scale({stretch} 1)">
    for coat in Coat.all {
      <g class="brush-{coat.name}">
        for i, glyph in line.glyphs key i {
          wobble = F64(i * 7 % 5 - 2)
          <path
            d={glyph.strokes}
            transform="translate({glyph.left} {wobble * 0.25}) rotate({wobble} 5 10)"
          />
        }
      </g>
    }
  </g>
}
