// Turns a place's squares into a smooth outline.
import ./atlas { Atlas }
import ./grid { Square, column_of, row_of }

// The width of a square, in the drawing's units.
pub const unit = 40.0

// This is measured in those units, from the map's top left corner.
pub data Point { x: F64, y: F64 }

pub fn center_of(square: Square) -> Point {
  Point { x: (F64(column_of(square)) + 0.5) * unit, y: (F64(row_of(square)) + 0.5) * unit }
}

pub fn Point.toward(self, other: Point, share: F64) -> Point {
  Point { x: @x + (other.x - @x) * share, y: @y + (other.y - @y) * share }
}

pub fn Point.distance_to(self, other: Point) -> F64 { (@x - other.x).hypot(@y - other.y) }

// Someone who stands at a corner of the grid, and faces along one of its lines.
data Walker { x: Int, y: Int, dx: Int, dy: Int }

const left = -1
const right = 1

fn Walker.square_ahead(self, hand: Int) -> Square {
  column = (2 * @x + @dx - hand * @dy - 1) / 2
  row = (2 * @y + @dy + hand * @dx - 1) / 2
  grid.square_at(column, row) else panic("a shore is always inside the rim")
}

fn Walker.turn(edit self, hand: Int) { (@dx, @dy) = (-hand * @dy, hand * @dx) }

fn Walker.point(self) -> Point { Point { x: F64(@x) * unit, y: F64(@y) * unit } }

// Walks clockwise round the outside of an island or a lake, and returns each corner and the middle
// of each edge. There's no need for holes, since its children are painted over it.
pub fn outline_of(atlas: Atlas, region: Size) -> List<Point> {
  first = atlas.regions.firsts[region]
  joins_at_corners = atlas.places[region].terrain == :land
  var walker = Walker { x: column_of(first), y: row_of(first), dx: 1, dy: 0 }
  var points = List<Point>()
  loop {
    from = walker.point()
    walker.x += walker.dx
    walker.y += walker.dy
    points.extend([from, from.toward(walker.point(), 0.5)])
    if walker.point() == points[0] { return points }

    goes_on_left = atlas.regions.of(walker.square_ahead(left)) == region
    goes_on_right = atlas.regions.of(walker.square_ahead(right)) == region
    if goes_on_left and (goes_on_right or joins_at_corners) {
      walker.turn(left)
    } else if not goes_on_right {
      walker.turn(right)
    }
  }
}

// Wears the corners down. Where land touches at a corner, that opens a neck between the two waters.
pub fn smoothed(outline: [Point]) -> List<Point> { worn(worn(outline)).map(weathered) }

fn worn(points: [Point]) -> List<Point> {
  count = points.size
  List.filled_by(count, i => {
    between = points[(i + count - 1) % count].toward(points[(i + 1) % count], 0.5)
    points[i].toward(between, 0.5)
  })
}

// Bends the whole map a little, so that no coast is dead straight. This depends only on where the
// point is, so a distant addition never moves a shore.
fn weathered(point: Point) -> Point {
  (x, y) = (point.x / unit, point.y / unit)
  Point {
    x: point.x + 2.0 * (y * 2.1 + x * 0.9).sin() + 1.1 * (y * 4.3 - x * 1.7).sin(),
    y: point.y + 2.0 * (x * 1.9 - y * 1.1).sin() + 1.1 * (x * 4.1 + y * 1.3).sin(),
  }
}

// An SVG path that curves from the middle of each side of the outline to the middle of the next.
pub fn path(outline: [Point]) -> Text {
  last = outline.last() else return ""
  var commands = "M{coordinates(last.toward(outline[0], 0.5))}"
  for i, point in outline {
    end = point.toward(outline[(i + 1) % outline.size], 0.5)
    commands.add("Q{coordinates(point)} {coordinates(end)}")
  }

  commands + "Z"
}

pub fn coordinates(point: Point) -> Text { "{point.x.to_fixed(1)},{point.y.to_fixed(1)}" }

// A path round just the place with this id, which has a hole for each of its children. The sea has
// no outer shore, and so no such path.
pub fn footprint(atlas: Atlas, id: Size) -> Text? {
  region = try atlas.places.find_where(place => place.title.id == id and not place.is_sea())
  var shores = atlas.children_of(region)
  shores.push(region)
  shores.map(shore => path(smoothed(outline_of(atlas, shore)))).join("")
}

// The outline partway through smoothing itself round an addition. When `roughness` is 1, it follows
// the edges of the added squares, and when that's 0 it's smooth all over.
pub fn settling(outline: [Point], added: [Square], roughness: F64) -> List<Point> {
  centers = added.map(center_of)
  var points = smoothed(outline)
  for i, corner in outline {
    distance = centers.map(center => center.distance_to(corner)).min() else continue
    points[i] = points[i].toward(corner, roughness * (1.75 - distance / unit).clamp(0.0, 1.0))
  }

  points
}
