import random
import ./sketches { at, atlas_of, patches, specks, weathered_map }

fn name_at(atlas: Atlas, column: Int, row: Int) -> Text {
  atlas.place_at(at(column, row)).title.name
}

test "the larger island keeps its name, though it's younger and further right" {
  before = Atlas(1).after(patches("##")).after(patches("...###"))
  merged = before.after(patches("..#"))
  expect merged.places.map(place => place.title.name) == ["The Sea", name_at(before, 4, 1)]
}

test "between islands of one size, the older keeps its name" {
  (older, younger) = each((1, 4), (4, 1))
  before = Atlas(1).after(patches("##", older)).after(patches("##", younger))
  merged = before.after(patches("#", 3, 2))
  expect merged.places.map(place => place.title.name) == ["The Sea", name_at(before, older, 1)]
}

test "of equal places that were named together, the first in reading order keeps its name" {
  // The second pair tells reading order from left to right. The last two pairs are lakes.
  (sketch, link, column, row) = each(
    ("##.##", "..#", 1, 1),
    ("...## ##...", "..#", 4, 1),
    ("##### #~#~# #####", ". ..~", 2, 2),
    ("##### ###~# #~### #####", ". .~~", 4, 2),
  )
  before = Atlas(1).after(patches(sketch))
  merged = before.after(patches(link))
  expect merged.places.size == before.places.size - 1
  expect name_at(merged, column, row) == name_at(before, column, row)
}

test "of two places named together, the older stays so when the other grows ahead of it" {
  named = Atlas(1).after(patches("#.#", 1, 2))
  grown = named.after(patches("..# ... #.."))
  expect grown.places[1].title == named.places[2].title
  expect name_at(grown.after(patches("#", 2, 2)), 3, 1) == name_at(named, 1, 2)
}

test "when three islands merge, the older of the two largest keeps its name" {
  before = Atlas(1).after(patches("#", 3, 1)).after(patches("##", 4, 3)).after(patches("##", 1, 3))
  merged = before.after(patches("#", 3, 2))
  expect merged.places.map(place => place.title.name) == ["The Sea", name_at(before, 4, 3)]
}

test "an island's size leaves out the lake inside it" {
  before = Atlas(1).after(patches(".#..##### #~# .#."))
  expect name_at(before.after(patches("#", 4, 1)), 2, 1) == name_at(before, 5, 1)
}

test "sizes are compared as they were before the cluster landed" {
  before = Atlas(1).after(patches("##.###"))
  expect name_at(before.after(patches("..#.~~")), 1, 1) == name_at(before, 4, 1)
}

test "the larger lake keeps its name" {
  before = Atlas(1).after(patches("###### #~#~~# ######"))
  expect name_at(before.after(patches("~", 3, 2)), 2, 2) == name_at(before, 4, 2)
}

test "the sea keeps its name when most of it is walled off, and when that lake drains" {
  wall = "#".repeat(21)
  walled = Atlas(1).after(patches("{wall} {"#...................# ".repeat(19)} {wall}"))
  expect walled.places.map(place => place.area()) == [88, 80, 361]
  expect name_at(walled, 0, 0) == "The Sea" and name_at(walled, 11, 11) != "The Sea"
  expect name_at(walled.after(patches("~", 5, 1)), 11, 11) == "The Sea"
}

test "the larger piece of a split island keeps its name, and the other gets a new one" {
  before = Atlas(1).after(patches("######"))
  split = before.after(patches("..~"))
  expect name_at(split, 4, 1) == name_at(before, 1, 1)
  expect name_at(split, 1, 1) != name_at(before, 1, 1)
}

test "an island keeps its name when a ring closes round it" {
  before = Atlas(1).after(patches("#", 3, 3))
  ringed = before.after(patches("##### #...# #...# #...# #####"))
  expect name_at(ringed, 3, 3) == name_at(before, 3, 3)
  expect ringed.deepest().depth == 3
}

test "however the map is changed, no two places share a name" (seed: Int) {
  var rng = random.new(seed), atlas = Atlas(seed)
  for _ in 0..12 {
    atlas = atlas.after(specks(edit rng, 60))
    expect Set.of(atlas.places.map(place => place.title.name)).size == atlas.places.size
  }
}

test "of two equal pieces, the first in reading order keeps the name" {
  before = Atlas(1).after(patches("#####"))
  expect name_at(before.after(patches("..~")), 1, 1) == name_at(before, 1, 1)
}

test "a piece that's cut from one island and joined to another takes the other's name" {
  before = Atlas(1).after(patches("#######.#"))
  after = before.after(patches("....~..#"))
  expect name_at(after, 1, 1) == name_at(before, 1, 1)
  expect name_at(after, 6, 1) == name_at(before, 9, 1)
}

// How many of a place's squares each new place holds. The sea also has all that's beyond the map.
fn shares_of(was: Place, after: Atlas) -> List<Int> {
  var shares = List.filled(after.places.size, 0)
  if was.is_sea() { shares[sea] = square_count }
  for square in was.squares {
    if after.place_at(square).terrain == was.terrain { shares[after.regions.of(square)] += 1 }
  }

  shares
}

fn first_with_most(shares: [Int], among: [Int]) -> Int? {
  among.filter(region => shares[region] > 0).min_by(region => (-shares[region], region))
}

// README.md's rule, step by step. It gives each place's old title, or none if it's to be a new one.
fn model_titles(before: Atlas, after: Atlas) -> List<Title?> {
  everywhere = List.filled_by(after.places.size, region => Int(region))
  var unnamed = before.places.filter_map(was => first_with_most(shares_of(was, after), everywhere))
  var titles: List<Title?> = List.filled(after.places.size, none)
  for was in before.places.sorted_by(
    it => (not it.is_sea(), -it.area(), it.title.named_on, it.title.id)
  ) {
    region = first_with_most(shares_of(was, after), unnamed) else continue
    titles[region] = was.title
    unnamed.retain(other => other != region)
  }

  titles
}

test "however many places split and merge at once, the larger choose first" (seed: Int) {
  var rng = random.new(seed), before = atlas_of(weathered_map(seed))
  for _ in 0..4 {
    after = before.after(specks(edit rng, 60))
    kept = after.places.map(it => if it.title.named_on < after.turn { it.title } else { none })
    expect kept == model_titles(before, after)
    before = after
  }
}
