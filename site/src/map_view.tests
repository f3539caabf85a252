import test_tabs { BrowserTab, css, wait }
import ./wildlife { Species }
import ./helpers/playing { close_the_bay, drain_the_lake }
import ./helpers/voyages { open_game, open_long_voyage }

with test_tabs

test "the map opens with six islands and a lake" {
  tab = open_game()
  expect tab.count(css(".shore.depth-1")) == 6
  expect tab.count(css(".shore.depth-2")) == 1
}

fn census(tab: BrowserTab) -> List<Int> {
  ["puffin", "frog", "hedgehog"].map(name => tab.count(css(".map .animal-{name}")))
}

test "the animals on the map are the ones that are scored" {
  tab = open_game()
  expect census(tab) == [6, 1, 0]
  close_the_bay(tab)
  expect census(tab) == [9, 2, 1]
  drain_the_lake(tab)
  expect census(tab) == [13, 1, 0]
}

test "all twelve species are drawn on a map that goes all the way down" {
  tab = open_long_voyage(160)
  drawn = Species.all.map(it => tab.count(css(".life.depth-{it.depth()} .animal-{it.name}")))
  expect drawn == [4, 6, 5, 4, 4, 4, 4, 4, 4, 3, 2, 1]
}

test "a new lake shows its name for a moment, while its shore settles" {
  tab = open_game()
  close_the_bay(tab)
  newest = css(".shore.depth-1 + .shore.depth-2:has(+ .depth-3) .beach")
  rough = tab.attribute(newest, "d")
  expect tab.texts(css(".signpost")) == ["Loch Willowness"]
  wait(3s)
  settled = tab.attribute(newest, "d")
  expect settled != rough and tab.count(css(".signpost")) == 0
  tab.reload()
  expect tab.attribute(newest, "d") == settled
}

test "the new lake and its island are drawn on their own squares" {
  tab = open_game()
  close_the_bay(tab)
  tab.reload()
  map = tab.bounding_box(css(".map"))
  squares = [2, 3].map(depth => {
    box = tab.bounding_boxes(css(".shore.depth-{depth} .ground")).last()
      else panic("it isn't drawn")
    [box.x - map.x, box.y - map.y, box.width, box.height].map(it => (it / map.width * 23.0).round())
  })

  expect squares == [[9.0, 9.0, 6.0, 5.0], [11.0, 11.0, 2.0, 2.0]]
}
