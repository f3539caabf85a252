// The colors of the levels. A page test can't read an SVG's pixels, so these read the style sheets.
import colors { Color }
import ./nesting { max_depth }

const page_styles: [u8] = embed "../style.css"
const board_styles: [u8] = embed "board.css"

fn declared(selector: Str, property: Str) -> Text? {
  sheets = page_styles.utf8_lossy() + board_styles.utf8_lossy()
  rule = (try sheets.cut_text("\n{selector} \{").1).cut('}').0
  (try rule.cut_text(" {property}: ").1).cut(';').0
}

fn color_of(selector: Str, property: Str) -> Color {
  value = declared(selector, property) else panic("{selector} has no {property}")
  if value == "var(--sea)" { return color_of(":root", "--sea") }
  colors.parse(value) else panic("{value} isn't a color")
}

fn ground(depth: Int) -> Color { color_of(".depth-{depth}", "--ground") }

// From turquoise to navy, and neither gray nor violet.
fn is_blue(color: Color) -> Bool {
  (red, green, blue) = (Int(color.red()), Int(color.green()), Int(color.blue()))
  red < green < blue and blue - red >= 40
}

// Green, yellow, brown or pink, and never leaning toward blue or aqua.
fn is_earthy(color: Color) -> Bool { color.red() > color.blue() }

test "the lake at depth 8 looks like water, and its island doesn't" {
  expect (is_blue(ground(8)), is_earthy(ground(9))) == (true, true)
}
