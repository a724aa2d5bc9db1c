import test_tabs { wait }
import ./helpers {
  caption, ledger, lying, open_small_studio, open_studio, poured, space_for, stroke, strokes_saved,
}

with test_tabs

test "Undo takes back a stroke and the building that it raised, for good" {
  tab = open_studio()
  stroke(tab, 6, 2s)
  expect caption(tab) == "You’ve raised the Colonnade. The weight bends every figure."
  tab.click("Undo")
  expect lying(tab) == poured and tab.is_disabled("Undo")
  expect caption(tab).starts_with("Press and hold")
  tab.reload()
  expect ledger(tab) == ["6,000", "0", "0"]
}

test "a click that's too quick to move the sand isn't a stroke" {
  tab = open_studio()
  stroke(tab, 6, 0s)
  expect tab.is_disabled("Undo") and caption(tab).starts_with("Press and hold")
}

test "starting again can be undone, but Undo doesn't reach into another city" {
  tab = open_studio()
  stroke(tab, 6, 2s)
  for button in ["Start again", "Clear the plate"] { tab.click(button) }
  expect ledger(tab) == ["6,000", "0", "0"]
  tab.click("Undo")
  expect ledger(tab) == ["5,350", "650", "0"]
  tab.click("Cantilena")
  expect tab.is_disabled("Undo")
}

test "Undo goes back 60 steps and no further, and Start again is one of them" {
  set_time_limit(5m)
  tab = open_small_studio(window: :upright)
  for _ in 0..61 { space_for(tab, 250ms) }
  expect strokes_saved(tab) == 61
  for button in ["Start again", "Clear the plate"] { tab.click(button) }
  for _ in 0..60 { tab.press("ctrl+z") }
  expect strokes_saved(tab) == 2 and tab.is_disabled("Undo")
}

test "undoing in the middle of a stroke ends it, though Space is still held" {
  tab = open_studio()
  tab.key_down("space")
  wait(1s)
  expect lying(tab) != poured
  tab.press("ctrl+z")
  tab.key_repeat("space")
  wait(500ms)
  tab.key_up("space")
  expect lying(tab) == poured and tab.is_disabled("Undo")
}
