import random
import ./atlas { Atlas }
import ./sketches { at, patches, specks }
import ./wildlife

test "a full herd fits on its place, with a square to each animal and each plant" (seed: Int) {
  var rng = random.new(seed)
  for place in Atlas(seed).after(specks(edit rng, 700)).places {
    scene = arrange(place, wildlife.room_in(place))
    taken = scene.animals + scene.plants
    expect scene.animals.size == wildlife.room_in(place)
    expect Set.of(taken).size == taken.size and taken.all(square => place.squares.has(square))
  }
}

test "a name is written on the longest stretch, and not across a gap" {
  places = Atlas(1).after(patches("###.### .#####. . ##")).places
  named = Place { ..places[1], title: place.Title { id: 1, name: "Fenby Holm", named_on: 0 } }
  expect arrange(named, 1).label == (at(3, 2), at(5, 2))
  expect arrange(places[2], 1).label is none
}
