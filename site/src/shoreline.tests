import ./grid { square_count }
import ./sketches { at, atlas_of, patches, weathered_map }

// Reads back the points that a path passes through.
fn points_on(commands: Str) -> List<Point> {
  commands.replace("Z", "").split('Q').list()[1..].map(curve => {
    numbers =
      curve.replace(",", " ").words().map(word => word.to_float() else panic("not a number"))
    Point { x: numbers[2], y: numbers[3] }
  })
}

fn encloses(polygon: [Point], point: Point) -> Bool {
  var is_inside = false
  for i, a in polygon {
    b = polygon[(i + 1) % polygon.size]
    if (a.y > point.y) != (b.y > point.y)
        and point.x < a.toward(b, (point.y - a.y) / (b.y - a.y)).x {
      is_inside = not is_inside
    }
  }

  is_inside
}

fn shores(atlas: Atlas) -> List<List<Point>> {
  List.filled_by(atlas.places.size - 1, i => points_on(path(smoothed(outline_of(atlas, i + 1)))))
}

// Places are painted in order, so the last one that covers a point is the one that shows.
fn region_shown(painted: [List<Point>], point: Point) -> Int {
  painted.find_last_where(shore => encloses(shore, point)).map(i => i + 1) else 0
}

test "the middle of every square shows the place that it belongs to" {
  atlas = atlas_of(weathered_map(each(0..12)))
  painted = shores(atlas)
  for square in 0..square_count {
    expect region_shown(painted, center_of(square)) == atlas.regions.of(square)
  }
}

test "land that touches at a corner is drawn joined" {
  atlas = Atlas(1).after(patches(each("#~ ~#", "~# #~")))
  corner = center_of(at(1, 1)).toward(center_of(at(2, 2)), 0.5)
  expect region_shown(shores(atlas), corner) == 1
}

test "a shore starts out square where it was added to, and ends up smooth" {
  outline = outline_of(Atlas(1).after(patches("######")), 1)
  rough = settling(outline, [at(1, 1)], 1.0)
  expect rough[0].distance_to(Point { x: unit, y: unit }) < 0.001
  expect rough[12] == smoothed(outline)[12]
  expect settling(outline, [at(1, 1)], 0.0) == smoothed(outline)
}
