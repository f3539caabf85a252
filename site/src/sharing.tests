import test_tabs { BrowserTab, css, open_tab, wait }
import ./long_voyage
import ./helpers/charts { bay_card, cards, go_to_move, long_card, press_on_card, room_listing }
import ./helpers/playing { ask_for }
import ./helpers/reading { banner, figures, lookout, shown_map }
import ./helpers/saves { all_that_is_saved, fill_room }
import ./helpers/voyages {
  address_of, bay_move, load, long_address, open_bay, open_game, open_long_voyage,
}

with test_tabs

const damaged = "That link is damaged."
const shared_card = long_card.replace("2027 |", "2027 | Shared |")

// The link that ends what was copied, without its site.
fn copied_address(tab: BrowserTab) -> Text {
  site_and_path = (tab.copied() else "").cut_text("://").1 else panic("no link was copied")
  "/{site_and_path.cut('/').1 else ""}"
}

fn friend_with_the_bay() -> BrowserTab {
  friend = open_tab("/", browser: "friend")
  load(friend, [bay_move])
  friend
}

test "a friend sees the whole voyage by its link, and their own is left alone" {
  set_time_limit(180s)
  tab = open_long_voyage(160)
  tab.click("Copy link")
  expect tab.is_visible("Link copied.")
  before = all_that_is_saved(friend_with_the_bay())
  friend = open_tab(copied_address(tab), browser: "friend")
  expect friend.is_visible(banner) and shown_map(friend) == shown_map(tab)
  expect figures(friend) == "1,774 11 ∞" and lookout(friend).starts_with("Cindervale Eyot is")

  go_to_move(friend, 40)
  expect figures(friend) == "208 7 ∞" and friend.count(css("dialog")) == 0
  expect friend.attribute(css(".log li:first-child"), "value")
    == long_voyage.after(40).log.last().map(entry => "{entry.move_number}")
  friend.click("Copy link")
  expect copied_address(friend) == long_address(160)
  friend.click("To the start")
  friend.click(css(".map"))
  friend.press("ctrl+z")
  expect figures(friend) == "8 2 40" and friend.value("Move") == "0"

  friend.click("Back to my voyage")
  for _ in 0..2 {
    expect figures(friend) == "17 3 39" and friend.texts(css("#sighted")) == ["4 of 12"]
    expect all_that_is_saved(friend) == before and friend.address() == "/"
    friend.reload()
  }
}

test "a link's chart is kept once, as shared, and its deal can be sailed" {
  set_time_limit(180s)
  tab = open_bay()
  for _ in 0..2 {
    tab.visit(long_address(160))
    tab.click("To the start")
    tab.click("Keep")
    expect tab.is_visible("This map is kept in the chart room.")
  }

  tab.click("Chart room")
  expect cards(tab) == [shared_card]
  expect tab.texts(css(".kept button")) == ["View", "Sail this deal", "Copy link", "Delete"]
  press_on_card(tab, 1, "Copy link")
  expect copied_address(tab) == long_address(160)
  if each(true, false) {
    press_on_card(tab, 1, "Sail this deal")
  } else {
    tab.press("escape")
    tab.click("Sail this deal")
  }

  for _ in 0..2 {
    expect figures(tab) == "8 2 40"
      and tab.texts(css(".hand button")) == ["Stones", "Cape", "Zigzag"]
    expect room_listing(tab) == [bay_card, shared_card]
      and tab.texts(css("#sighted")) == ["4 of 12"]
    tab.reload()
  }
}

test "a shared chart that's also kept from the player's voyage, before or after, is their own" {
  set_time_limit(120s)
  tab = open_bay()
  tab.click("Copy link")
  is_kept_first = each(true, false)
  if is_kept_first { ask_for(tab, "Random deal") }
  tab.visit(copied_address(tab))
  tab.click("Keep")
  if not is_kept_first { ask_for(tab, "Random deal") }
  tab.click("Chart room")
  expect cards(tab) == [bay_card]
  press_on_card(tab, 1, "Resume")
  expect figures(tab) == "17 3 39" and tab.is_enabled("Undo") and tab.address() == "/"
}

test "if a link's chart can't be kept, nothing changes and the page says why" {
  set_time_limit(120s)
  tab = open_tab(long_address(3))
  is_full = each(true, false)
  if is_full { fill_room(tab) } else { tab.set_storage_full(true) }
  before = all_that_is_saved(tab)
  tab.click("Keep")
  expect tab.has_text(css(".toast"), if is_full { "room is full" } else { "couldn't be kept" })
  expect all_that_is_saved(tab) == before and room_listing(tab).size == if is_full { 30 } else { 0 }
}

test "the result has a short link, which is refused if it's cut or has an impossible move" {
  set_time_limit(180s)
  tab = open_long_voyage(40)
  tab.click("Copy result")
  (result, address) = (tab.copied() else "", copied_address(tab))
  expect result.contains("208 wonder") and result.contains("3 January 2027")
  expect address.size - "/".size <= 300

  // This player's own voyage is complete too, but that's not what they're looking at.
  viewer = open_tab(address)
  expect figures(viewer) == "208 7 ∞" and viewer.is_visible(banner)
  expect viewer.count(css("dialog")) == 0

  var on_the_rim = Course(long_voyage.after(40))
  on_the_rim.moves[1] = 5
  friend = friend_with_the_bay()
  before = all_that_is_saved(friend)
  cut = [1, 2, 3, 4, 20].map(count => Text(address[..address.size - count]))
  for broken in cut + [address_of(on_the_rim), "/#%zz"] {
    friend.visit(address)
    expect friend.is_visible(banner) and not friend.is_visible(damaged)
    friend.visit(broken)
    expect friend.is_visible(damaged) and not friend.is_visible(banner)
    expect figures(friend) == "17 3 39" and all_that_is_saved(friend) == before
  }

  expect open_tab(cut[0], browser: "stranger").is_visible(damaged)
}

test "a link passes on a random deal that has no moves, and keeps the page's query" {
  set_time_limit(120s)
  tab = open_tab("/?from=mail")
  seed = each(123_456_789, Int.min_value(), Int.max_value())
  load(tab, [], seed: seed)
  tab.click("Copy link")
  friend = open_tab(copied_address(tab), browser: "friend")
  friend.click("Sail this deal")
  expect friend.texts(css("#deal")) == ["Deal {seed}"] and friend.address() == "/?from=mail"
  expect friend.texts(css(".hand button")) == tab.texts(css(".hand button"))
}

test "beyond 1,000 moves there's no link, and the page says so" {
  set_time_limit(180s)
  tab = open_game(List.filled(1001, bay_move))
  tab.click("Copy link")
  expect tab.copied() is none
    and tab.is_visible("There's no link for a map of more than 1,000 moves.")
  tab.click("Undo")
  tab.click("Copy link")
  friend = open_tab(copied_address(tab), browser: "friend")
  expect friend.value("Move") == "1000" and shown_map(friend) == shown_map(tab)
}

test "a link that's opened over a dialog or another chart shows its own last move" {
  set_time_limit(120s)
  tab = open_tab(long_address(3))
  tab.click("Keep")
  tab.click("Chart room")
  tab.visit(long_address(39))
  expect tab.count(css("dialog")) == 0 and tab.value("Move") == "39" and figures(tab) == "209 7 1"

  // A chart from the room isn't that link's, so the link leaves the address.
  tab.click("Chart room")
  press_on_card(tab, 1, "View")
  expect tab.value("Move") == "3" and tab.address() == "/" and not tab.is_visible("Keep")
}

test "Back leaves a link's chart for the voyage, and Forward views it again" {
  set_time_limit(120s)
  tab = open_bay()
  tab.visit(long_address(39))
  expect tab.is_visible(banner) and figures(tab) == "209 7 1"
  tab.back()
  expect not tab.is_visible(banner) and figures(tab) == "17 3 39"
  tab.forward()
  expect tab.is_visible(banner) and figures(tab) == "209 7 1"
}

test "a damaged link leaves the address, and its message stays until it's dismissed" {
  set_time_limit(120s)
  tab = open_bay()
  before = (shown_map(tab), all_that_is_saved(tab))
  tab.visit("/#cut")
  wait(1m)
  expect tab.is_visible(damaged) and tab.address() == "/"
  tab.click("OK")
  expect not tab.is_visible(damaged) and figures(tab) == "17 3 39"
  expect (shown_map(tab), all_that_is_saved(tab)) == before
}
