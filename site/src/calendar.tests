import test_tabs { css, open_blank_tab, open_tab, wait }
import ./helpers/playing { ask_for, lay }
import ./helpers/saves { saved_voyage }

with test_tabs

test "newcomers share a deal on one day, and get another the next" {
  today = open_tab("/", browser: "first").screen()
  expect open_tab("/", browser: "second").screen() == today
  wait(24h)
  expect open_tab("/", browser: "third").screen() != today
}

// The tests' clock starts just after 09:00 UTC on 1 March 2027, which is day 20,878.
test "the deal changes at the player's own midnight" {
  (zone, hours, day) = each(
    ("Pacific/Honolulu", 0, 20_877),
    ("Pacific/Honolulu", 1, 20_878),
    ("Pacific/Kiritimati", 0, 20_878),
    ("Pacific/Kiritimati", 1, 20_879),
  )
  tab = open_blank_tab()
  tab.set_time_zone(zone)
  tab.visit("/")
  wait(1h * hours)
  ask_for(tab, "Today's deal")
  expect saved_voyage(tab).seed == day
}

test "a voyage that's under way keeps its deal overnight" {
  tab = open_tab("/")
  lay(tab, 1, 11, 11)
  before = tab.texts(css("[role=treeitem], .hand button, .figures dd"))
  wait(24h)
  tab.reload()
  expect tab.texts(css("[role=treeitem], .hand button, .figures dd")) == before
}
