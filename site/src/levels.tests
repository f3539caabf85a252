// The colors of the levels. A page test can't read an SVG's pixels, so these read the style sheets.
import colors { Color }
import ./nesting { max_depth }

const page_styles: [u8] = embed "../style.css"
const board_styles: [u8] = embed "board.css"

fn declared(selector: Str, property: Str) -> Text? {
  sheets = page_styles.utf8_lossy() + board_styles.utf8_lossy()
  rule = (try sheets.cut_text("\n{selector} \{").1).cut('}').0
  (try rule.cut_text(" {property}: ").1).cut(';').0
}

fn color_of(selector: Str, property: Str) -> Color {
  value = declared(selector, property) else panic("{selector} has no {property}")
  if value == "var(--sea)" { return color_of(":root", "--sea") }
  colors.parse(value) else panic("{value} isn't a color")
}

fn ground(depth: Int) -> Color { color_of(".depth-{depth}", "--ground") }

// From turquoise to navy, and neither gray nor violet.
fn is_blue(color: Color) -> Bool {
  (red, green, blue) = (Int(color.red()), Int(color.green()), Int(color.blue()))
  red < green < blue and blue - red >= 40
}

// Green, yellow, brown or pink, and never leaning toward blue or aqua.
fn is_earthy(color: Color) -> Bool { color.red() > color.blue() }

test "the lake at depth 8 looks like water, and its island doesn't" {
  expect (is_blue(ground(8)), is_earthy(ground(9))) == (true, true)
}

fn under_warning(color: Color) -> Color {
  red = color_of(".threatened", "fill")
  mix(color, red, F64(red.alpha()) / 255.0)
}

fn mix(under: Color, over: Color, share: F64) -> Color {
  pairs = [(under.red(), over.red()), (under.green(), over.green()), (under.blue(), over.blue())]
  mixed =
    pairs.map(((a, b)) => u8((F64(a) * (1.0 - share) + F64(b) * share).to_int_clamped(0, 255)))
  colors.rgb(mixed[0], mixed[1], mixed[2])
}

// The sea is never threatened.
fn shown(depth: Int, is_threatened: Bool) -> Color {
  if is_threatened and depth > 0 { under_warning(ground(depth)) } else { ground(depth) }
}

test "all water is blue and no land is, with or without the warning's red" {
  (depth, is_threatened) = (each(0..=max_depth), each(false, true))
  color = shown(depth, is_threatened)
  expect if depth % 2 == 0 { is_blue(color) } else { is_earthy(color) }
}

// In Oklab, people can just tell apart colors that are 0.02 from each other.
fn distance(one: Color, other: Color) -> F64 {
  (a, b) = (one.to_oklab(), other.to_oklab())
  (a.0 - b.0).hypot((a.1 - b.1).hypot(a.2 - b.2))
}

test "no two levels look alike, with or without the warning's red" {
  (depth, is_threatened) = (each(0..=max_depth), each(false, true))
  for other in 0..depth {
    expect distance(shown(depth, is_threatened), shown(other, is_threatened)) >= 0.07
  }
}
