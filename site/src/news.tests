import random
import ./cluster { Pose }
import ./sketches { at, atlas_of, patches, specks, weathered_map }
import ./voyage { Voyage }
import ./wildlife

const five_deep = """
  #########
  #~~~~~~~#
  #~#####~#
  #~#~~~#~#
  #~#~#~#~#
  #~#~~~#~#
  #~#####~#
  #~~~~~~~#
  #########
  """

// Each name is replaced by its id, which counts from 1 in the order that places were named.
fn reports(before: Atlas, after: Atlas) -> List<Text> {
  between(before, after).map(it => without_names(it.report(), before.places + after.places))
}

fn without_names(text: Str, places: [Place]) -> Text {
  var plain = Text(text)
  for place in places { plain = plain.replace(place.title.name, "#{place.title.id}") }
  plain
}

test "closing a ring forms a lake, and deepens what's inside" {
  before = Atlas(1).after(patches("##.## #...# #.#.# #...# #####"))
  after = before.after(patches("..#"))
  expect reports(before, after) == ["#3 forms on #1.", "#2 reaches depth 3."]
  expect not between(before, after).any(it => it.is_setback())
  expect without_names(forecast(before, after), after.places)
    == "A new lake forms on #1. #2 reaches depth 3."
}

test "one channel drains several levels into the sea" {
  before = Atlas(1).after(patches(five_deep))
  after = before.after(patches("~~~", 1, 5))
  expect reports(before, after) == [
    "#2 drains into the sea.",
    "#3 falls back to depth 1.",
    "#4 drains into the sea.",
    "#5 falls back to depth 1.",
  ]
  expect between(before, after).all(it => it.is_setback())
  expect forecast(before, after).ends_with("depth 1. And 2 more changes.")
}

test "a merger at one depth is no setback, but being washed away is" {
  before = Atlas(1).after(patches("##.#.#"))
  after = before.after(patches("..#..~.#"))
  expect reports(before, after)
    == ["#3 is washed away.", "#4 rises in the sea.", "#2 becomes part of #1."]
  expect between(before, after).map(it => it.is_setback()) == [true, false, false]
}

test "a fjord that dams a lake and drains its smaller end is a setback" {
  before = Atlas(1).after(patches("############# #~~~~~~~~~~~# #############", 1, 2))
  after = before.after(patches("#... #~~~ #...", 8, 1))
  expect reports(before, after) == ["Part of #2 drains into the sea."]
  expect between(before, after).all(it => it.is_setback())
}

test "a piece of an island that's cut off and joined to the shore is a setback" {
  before = Atlas(1).after(patches("########## #~~~~~~~~# #~######~# #~~~~~~~~# ##########"))
  after = before.after(patches("~.#", 7, 3))
  expect reports(before, after) == ["Part of #3 joins #1."]
  expect between(before, after).all(it => it.is_setback())
}

test "a lake whose larger end drains keeps its name on the smaller lake that its other end joins" {
  before = Atlas(1).after(patches("############ #~~~~~~~~#~# ############"))
  after = before.after(patches("~.....#..~", 1, 2))
  expect reports(before, after) == ["Part of #2 drains into the sea.", "#3 becomes part of #2."]
  expect between(before, after).map(it => it.is_setback()) == [true, false]
}

test "an island whose larger end joins the shore keeps its name on a smaller island" {
  (shore, lake) = ("#".repeat(13), "#{"~".repeat(11)}#")
  before = Atlas(1).after(patches("{shore} {lake} #~#######~#~# {lake} {shore}"))
  after = before.after(patches("#....~..#", 2, 3))
  expect reports(before, after) == ["Part of #3 joins #1.", "#4 becomes part of #3."]
  expect between(before, after).map(it => it.is_setback()) == [true, false]
}

test "an island reaches the depth of the piece that has its name" {
  ring = "####### #.....# ......# ......# ......# #.....# #######"
  before = Atlas(1).after(patches(ring, 6, 1)).after(patches("########.#", 1, 4))
  after = before.after(patches("# #~.# #", 6, 3))
  expect reports(before, after)
    == ["#4 forms on #1.", "#2 reaches depth 3.", "#3 becomes part of #2."]
}

test "the forecast counts the animals that are crowded out, though another herd grows" {
  row = "#".repeat(18)
  before = Atlas(1).after(patches(row)).after([]).after([]).after(patches(row, 1, 3))
  after = before.after(patches("~~~~~~~"))
  expect forecast(before, after) == "No ring closes, and 2 animals lose their homes."
}

test "a pond in the open sea is forecast without a name for its island" {
  expect forecast(Atlas(1), Atlas(1).after(patches(".#. #~# .#.")))
    == "A new island rises in the sea. A new lake forms on a new island."
}

// The maps before and after each of forty moves, which crowd round the middle island.
fn random_turns(seed: Int) -> List<(Atlas, Atlas)> {
  var rng = random.new(seed), game = Voyage(seed), turns = List<(Atlas, Atlas)>()
  for _ in 0..40 {
    before = copy game.atlas
    square = at(rng.between(6, 16), rng.between(6, 16))
    expect game.play(game.move_toward(square, rng.below(3), Pose { turns: rng.below(4) }))
    turns.push((before, game.atlas))
  }

  turns
}

fn herd_of(atlas: Atlas, id: Size) -> Int {
  if atlas.find(id) is some(place) { wildlife.herd_size(place, atlas.turn) } else { 0 }
}

test "the forecast says that nothing is lost just when there's no news and no herd shrinks" (
  seed: Int,
) {
  for (before, after) in random_turns(seed) {
    is_quiet = between(before, after).is_empty()
    keeps_herds =
      before.places.all(it => herd_of(after, it.title.id) >= herd_of(before, it.title.id))
    expect forecast(before, after).contains("nothing is lost") == (is_quiet and keeps_herds)
  }
}

test "a forecast names only places that are already on the map" (seed: Int) {
  for (before, after) in random_turns(seed) {
    line = forecast(before, after)
    for place in after.places {
      if line.contains(place.title.name) { expect before.find(place.title.id) is not none }
    }
  }
}

test "the log tells of a place's end once if its name is lost, and otherwise never" (seed: Int) {
  var rng = random.new(seed)
  before = atlas_of(weathered_map(seed))
  after = before.after(specks(edit rng, 90))
  lines = between(before, after).map(it => it.report())
  endings = ["becomes part of", "drains into", "is filled in", "is washed away"]
  for was in before.places {
    told = lines.count(line => endings.any(it => line.starts_with("{was.title.name} {it}")))
    expect told == if after.find(was.title.id) is none { 1 } else { 0 }
  }
}

expect pedigree(2) == "a lake on an island"
expect pedigree(3) == "an island in a lake on an island"
expect pedigree(4) == "a lake on an island in a lake on an island"
