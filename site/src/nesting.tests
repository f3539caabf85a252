import ./grid { Grid }
import ./sketches { at, bullseye, grid_of, patches, weathered_map }

fn depths(map: Grid) -> List<Int> {
  regions = Regions(map)
  List.filled_by(square_count, square => Int(depth_of(regions, regions.of(square))))
}

// This knows nothing of regions or parents. It counts the fewest shores that a traveler has to
// cross to reach each square from the corner of the map.
fn shores_to_cross(map: Grid) -> List<Int> {
  var fewest = List.filled(square_count, 999), waiting = Deque<Square>()
  fewest[0] = 0
  waiting.push_back(0)
  while waiting.pop_front() is some(here) {
    for (across, down) in [(0, 1), (1, 0), (0, -1), (-1, 0), (1, 1), (1, -1), (-1, 1), (-1, -1)] {
      next = grid.square_at(here % side + across, here / side + down) else continue
      is_on_foot = map.at(here) == :land and map.at(next) == :land
      if across != 0 and down != 0 and not is_on_foot { continue }
      crossed = fewest[here] + if map.at(here) == map.at(next) { 0 } else { 1 }
      if crossed < fewest[next] {
        fewest[next] = crossed
        waiting.push_back(next)
      }
    }
  }

  fewest
}

test "a square's depth is the number of shores between it and the open sea" (seed: Int) {
  map = weathered_map(seed)
  expect depths(map) == shores_to_cross(map)
}

test "two islands in one lake have that lake as their parent" {
  regions = Regions(grid_of("####### #~~~~~# #~#~#~# #~~~~~# #######"))
  lake = regions.of(at(2, 2))
  expect parent_of(regions, regions.of(at(each(3, 5), 3))) == lake
  expect parent_of(regions, lake) == regions.of(at(1, 1))
  expect parent_of(regions, regions.of(at(1, 1))) == sea
}

test "the deepest level can be reached, and one channel drains several" {
  var map = bullseye()
  expect depths(map)[at(11, 11)] == 11
  map.lay(patches("~~~~~", 1, 11))
  expect depths(map)[at(11, 11)] == 5
}
