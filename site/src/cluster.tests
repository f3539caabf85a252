import ./deck { Shape }
import ./sketches { at }

fn sketch_of(cluster: Cluster) -> Text {
  var rows = List.filled(cluster.height, List.filled(cluster.width, "."))
  for tile in cluster.tiles {
    rows[tile.row][tile.column] = if tile.terrain == :land { "#" } else { "~" }
  }

  rows.map(row => row.join("")).join(" ")
}

const hook = Cluster("##~ #..")

expect sketch_of(hook.posed(Pose {})) == "##~ #.."
expect sketch_of(hook.posed(Pose { turns: 1 })) == "## .# .~"
expect sketch_of(hook.posed(Pose { turns: 2 })) == "..# ~##"
expect sketch_of(hook.posed(Pose { is_flipped: true })) == "~## ..#"

test "a turn or a flip acts on the cluster as it's now held" (pose: Pose) {
  expect hook.posed(pose.turned()) == hook.posed(pose).turned()
  expect hook.posed(pose.flipped()) == hook.posed(pose).flipped()
}

test "each shape in the deck is read as it's sketched" {
  for shape in Shape.all { expect sketch_of(Cluster(shape.sketch)) == shape.sketch }
}

test "a cluster fits right up to the rim, and no further" {
  expect hook.patches_at(19, 20)?.map(patch => patch.square)
    == [at(19, 20), at(20, 20), at(21, 20), at(19, 21)]
  expect hook.patches_at(1, 1) is not none
  expect hook.patches_at(each(0, 20, -30, Int.max_value()), 5) is none
  expect hook.patches_at(5, each(0, 21, -30, Int.max_value())) is none
}
