// The chart room: which charts it holds, and in what order.
import json { Json }
import ./atlas { Atlas }
import ./course { Course }
import ./grid { Patch, Square, square_count }
import ./nesting { Depth }
import ./voyage { Voyage }

pub const capacity = 30

// `fixed_moves` is how many of the first moves were too far back to undo.
pub type Source is Json = own(fixed_moves: Size) | shared

// What the room shows of a chart. It's saved, since replaying 30 voyages would take many seconds.
pub data Summary is Json { land: List<Square>, depth: Depth, wonder: Int, wonder_at_finish: Int? }

pub data KeptChart { course: Course, source: Source, summary: Summary }
pub KeptChart is Json { is_saved = true }

pub fn KeptChart.new(played: Voyage, source: Source) -> KeptChart {
  claim result.course == Course(played) and result.source == source

  var land = List<Square>()
  for square in 0..square_count {
    if played.atlas.regions.grid.at(square) == :land { land.push(square) }
  }

  summary = Summary {
    land,
    depth: played.atlas.deepest().depth,
    wonder: played.score(),
    wonder_at_finish: wonder_at_finish(played),
  }

  KeptChart { course: Course(played), source, summary }
}

fn wonder_at_finish(played: Voyage) -> Int? {
  if played.moves_left() > 0 { return none }
  var again = Voyage(played.seed)
  for move in played.moves[..voyage.length] {
    if not again.play(move) { panic("a move that was played can be played again") }
  }

  again.score()
}

// It has the chart's shores and depths, but not its names.
pub fn Summary.outline(self) -> Atlas {
  inland = @land.filter(square => not grid.is_rim(square))
  Atlas(0).after(inland.map(square => Patch { square, terrain: :land }))
}

// The latest kept is first. `unread` has any saved lines that aren't charts, which stay as they
// are.
pub type Room { pub readonly charts: List<KeptChart> = [], unread: List<Text> = [] }
  // No two charts have the same deal and moves.
  claim every i, a in @charts {
    every j, b in @charts { i == j or a.course != b.course }
  }

// Each chart is saved on a line of its own, so that damage to one spares the rest.
pub fn Room.new(saved: Str = "") -> Room {
  var room = Room {}
  for line in saved.lines() {
    if json.try_decode<KeptChart>(line) is some(chart) and not room.has(chart.course) {
      room.charts.push(chart)
    } else {
      room.unread.push(line)
    }
  }

  room
}

pub fn Room.to_saved(self) -> Text { (@charts.map(it => json.encode(it)) + @unread).join("\n") }

pub fn Room.find(self, wanted: Course) -> read KeptChart? {
  @charts.first_where(chart => chart.course == wanted)
}

pub fn Room.has(self, wanted: Course) -> Bool { @charts.any(chart => chart.course == wanted) }

pub fn Room.has_space_for(self, wanted: Course) -> Bool { @charts.size < capacity or @has(wanted) }

// Returns false if the room is full. In a swap it never is, since a chart is about to be taken out.
pub fn Room.keep(edit self, chart: KeptChart, is_swap: Bool = false) -> Bool {
  spec was_there = any other in old @charts { other.course == chart.course }
  claim result == (was_there or (old @charts).size < 30 or is_swap)
  claim if not result { identical(self, old self) }

  // It goes on top, and the rest stay as they were.
  claim if result {
    @charts.size > 0
      and @charts[0].course == chart.course
      and @charts[1..] == (old @charts).filter(other => other.course != chart.course)
  }

  // It's shared only if it has never been kept as the player's own, and has the latest such undos.
  claim if result and (chart.source is :own(_) or not was_there) { @charts[0] == chart }
  claim if result and chart.source is :shared {
    every other in old @charts { other.course != chart.course or @charts[0] == other }
  }

  // No chart is lost, and none that could be resumed stops being so.
  claim every was in old @charts {
    any now in @charts {
      now.course == was.course and (was.source is :shared or now.source is :own(_))
    }
  }

  claim is_swap or @charts.size <= max(30, (old @charts).size)

  if not is_swap and not @has_space_for(chart.course) { return false }
  top = if chart.source is :shared and @find(chart.course) is some(known) { known } else { chart }
  @charts = [top] + @charts.filter(other => other.course != chart.course)
  true
}

pub fn Room.remove(edit self, unwanted: Course) {
  claim @charts == (old @charts).filter(chart => chart.course != unwanted)

  @charts.retain(chart => chart.course != unwanted)
}
