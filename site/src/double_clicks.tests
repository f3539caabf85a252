// A double click on a button that closes a dialog does just what one click does.
import clock { FakeClock }
import test_tabs { BrowserTab, css, wait }
import ./playing { ask_for, figures, lay, open_long_voyage, saved_voyage }

with test_tabs

// It's 09:00 UTC on 3 January 2027, the day of the long voyage's deal.
with Clock = FakeClock { ms: 1_798_966_800_000 }

fn click(tab: BrowserTab) {
  tab.pointer_down()
  tab.pointer_up()
}

fn click_twice(tab: BrowserTab, button: Str, gap: Duration = 60ms) {
  tab.hover(button)
  click(tab)
  wait(gap)
  click(tab)
}

test "a double click on Keep building lays nothing, and a later click on the map does" {
  set_time_limit(120s)
  (width, height) = each((1920, 1000), (1366, 768))
  tab = open_long_voyage(40)
  tab.resize(width, height)
  click_twice(tab, "Keep building", gap: each(60ms, 250ms))
  expect tab.count(css("dialog")) == 0 and figures(tab) == "208 7 ∞"
  expect saved_voyage(tab).moves.size == 40
  wait(1s)
  tab.point_at(css("#board"), 100.0, 100.0)
  click(tab)
  expect saved_voyage(tab).moves.size == 41
}

test "a double click on Today's deal or Resume lays nothing" {
  set_time_limit(120s)
  tab = open_long_voyage(160)
  tab.resize(1366, 768)
  tab.click("New voyage")
  click_twice(tab, "Today's deal")
  expect figures(tab).ends_with(" 40")
  lay(tab, 1, 11, 11)
  wait(1s)
  ask_for(tab, "Today's deal")
  tab.click("Chart room")
  click_twice(tab, css(".kept:nth-child(2) button", text: "Resume"))
  expect figures(tab) == "1,774 11 ∞" and saved_voyage(tab).moves.size == 160
}
