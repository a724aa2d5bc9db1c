import test_tabs { BrowserTab, wait }
import ./geometry { point }
import ./helpers { counts, drag, has_clamps, is_clamp_drawn, ledger, open_studio, point_to, stroke }
import ./plate/rim { Notch }
import ./scene/clamps { resting_places }

with test_tabs

fn take_off(tab: BrowserTab, notch: Notch) { drag(tab, rim.place_of(notch), point(0.0, 0.0)) }

// Both clamps have to be on the table.
fn set_clamps(tab: BrowserTab, notches: [Notch]) {
  for i, notch in notches { drag(tab, resting_places[i], rim.place_of(notch)) }
}

fn expect_clamps(tab: BrowserTab, notches: [Notch]) {
  wait(250ms)
  expect has_clamps(tab, notches.size.with_noun("clamp", "clamps"))
  expect notches.all(notch => is_clamp_drawn(tab, notch))
}

test "Undo puts a clamp back, so the same stroke gives the same result" {
  set_time_limit(2m)
  clamped: List<Text> = ["22 of 650", "123 of 550", "397 of 440", "250 of 420"]
  tab = open_studio()
  set_clamps(tab, [30])
  stroke(tab, 6, 1s)
  expect ledger(tab) == ["5,994", "0", "6"] and counts(tab) == clamped
  take_off(tab, 30)
  point_to(tab, rim.place_of(30))
  tab.press("ctrl+z")
  expect ledger(tab) == ["6,000", "0", "0"]
  expect_clamps(tab, [30])
  stroke(tab, 6, 1s)
  expect ledger(tab) == ["5,994", "0", "6"] and counts(tab) == clamped
}

test "each city keeps its own clamps, though no stroke was made" {
  set_time_limit(2m)
  tab = open_studio()
  set_clamps(tab, [30])
  tab.reload()
  expect_clamps(tab, [30])
  tab.click("Cantilena")
  expect_clamps(tab, [])
  tab.click("Aubade")
  expect_clamps(tab, [30])
  take_off(tab, 30)
  tab.reload()
  expect_clamps(tab, [])
}
