// The keys that How to play lists. Space has its own tests.
import test_tabs { BrowserTab, wait }
import ./helpers { counts, ledger, open_small_studio, open_studio, plate, space_for, stroke }

with test_tabs

test "the arrows move the bow, and C and X work the clamps" {
  tab = open_studio()
  for key in ["up", "up", "c", "down"] { tab.press(key) }
  expect tab.name_of(plate()) == "The plate, with the bow on the Star and 1 clamp set"
  for key in ["x", "down", "left", "left", "left"] { tab.press(key) }
  space_for(tab, 2s)
  expect ledger(tab) == ["5,350", "650", "0"]
}

test "holding the Undo key takes back one stroke" {
  tab = open_studio()
  stroke(tab, 6, 2s)
  stroke(tab, 40, 250ms)
  tab.key_down("ctrl")
  tab.key_down("z")
  tab.key_repeat("z")
  expect counts(tab)[0] == "raised" and tab.is_enabled("Undo")
}

fn all_that_shows(tab: BrowserTab) -> (Text, Text, Text?) {
  (tab.screen(), tab.name_of(plate()), tab.attribute("From above", "aria-pressed"))
}

test "a key that's held goes on moving the bow, but does anything else just once" {
  set_time_limit(5m)
  command = each(commands)
  tab = open_small_studio(window: :upright)
  for notch in [40, 6] { stroke(tab, notch, 250ms) }
  down = command.keys.replace("mod", "ctrl").split('+').list().map(key => "{key}")
  for key in down { tab.key_down(key) }
  wait(500ms)
  pressed_once = all_that_shows(tab)
  for _ in 0..7 { tab.key_repeat(down[down.size - 1]) }
  expect (all_that_shows(tab) != pressed_once) == (command.id is :step(_))
}
