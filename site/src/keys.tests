import test_tabs { BrowserTab, css, wait }
import ./helpers {
  counts, held, hold_button, ledger, lying, open_small_studio, open_studio, plate, poured,
  space_for, stroke, toggle_hold,
}

with test_tabs

test "the arrows move the bow, C and X work the clamps, and Space bows" {
  tab = open_studio()
  for key in ["up", "up", "c", "down"] { tab.press(key) }
  expect tab.name_of(plate()) == "The plate, with the bow on the Star and 1 clamp set"
  for key in ["x", "down", "left", "left", "left"] { tab.press(key) }
  space_for(tab, 2s)
  expect ledger(tab) == ["5,350", "650", "0"]
}

test "holding the Undo key takes back one stroke" {
  tab = open_studio()
  stroke(tab, 6, 2s)
  stroke(tab, 40, 250ms)
  tab.key_down("ctrl")
  tab.key_down("z")
  tab.key_repeat("z")
  expect counts(tab)[0] == "raised" and tab.is_enabled("Undo")
}

fn all_that_shows(tab: BrowserTab) -> (Text, Text, Text?) {
  (tab.screen(), tab.name_of(plate()), tab.attribute("From above", "aria-pressed"))
}

test "a key that's held goes on moving the bow, but does anything else just once" {
  set_time_limit(5m)
  command = each(commands)
  tab = open_small_studio(window: :upright)
  for notch in [40, 6] { stroke(tab, notch, 250ms) }
  down = command.keys.replace("mod", "ctrl").split('+').list().map(key => "{key}")
  for key in down { tab.key_down(key) }
  wait(500ms)
  pressed_once = all_that_shows(tab)
  for _ in 0..7 { tab.key_repeat(down[down.size - 1]) }
  expect (all_that_shows(tab) != pressed_once) == (command.id is :step(_))
}

test "undoing in the middle of a stroke ends it, though Space is still held" {
  tab = open_studio()
  tab.key_down("space")
  wait(1s)
  expect lying(tab) != poured
  tab.press("ctrl+z")
  tab.key_repeat("space")
  wait(500ms)
  tab.key_up("space")
  expect lying(tab) == poured and tab.is_disabled("Undo")
}

test "Space presses a button that has the focus, and doesn't bow" {
  tab = open_studio()
  tab.focus("From above")
  space_for(tab, 500ms)
  expect tab.attribute("From above", "aria-pressed") == "true" and tab.is_disabled("Undo")
}

test "a stroke doesn't carry on in another city, or behind the help" {
  tab = open_studio()
  tab.key_down("space")
  wait(250ms)
  tab.click(each("Cantilena", "How to play"))
  resting = counts(tab)
  wait(500ms)
  expect counts(tab) == resting
}

test "Space works a toggle that has the focus, and the game's keys outlast that toggle" {
  set_time_limit(2m)
  tab = open_studio()
  tab.press_in(hold_button(:colonnade), "space")
  expect held(tab) == ["Colonnade"] and tab.is_disabled("Undo")
  stroke(tab, 6, 2s)
  tab.press_in(hold_button(:colonnade), "space")
  expect counts(tab)[0] == "raised"
  tab.press("ctrl+z")
  expect held(tab) == ["Colonnade"]
}

test "Space that's held for the bow doesn't press a toggle that takes the focus meanwhile" {
  set_time_limit(2m)
  tab = open_studio()
  tab.key_down("space")
  wait(1s)
  toggle_hold(tab, :colonnade)
  for _ in 0..each(0, 3) { tab.key_repeat("space") }
  wait(1s)
  tab.key_up("space")
  expect held(tab) == ["Colonnade"] and counts(tab)[0] == "873 of 650"
}
