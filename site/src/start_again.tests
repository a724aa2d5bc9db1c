import test_tabs { BrowserTab, css, wait }
import ./game/saves { SavedGame }
import ./geometry { lifted }
import ./helpers {
  caption, counts, drag, finished, has_clamps, held, is_clamp_drawn, ledger, load_save, lying,
  open_studio, pixel_of, plate, poured, stroke, toggle_hold, toggle_try,
}
import ./keys
import ./plate/rim
import ./scene/clamps { resting_places }

with test_tabs

fn is_asking(tab: BrowserTab) -> Bool { tab.count(css("dialog")) == 1 }

test "a hold, a trial and a clamp don't enable Start again, but a stroke does" {
  set_time_limit(2m)
  tab = open_studio()
  toggle_hold(tab, :harbour)
  toggle_try(tab, :rotunda)
  drag(tab, resting_places[0], rim.place_of(30))
  expect tab.is_disabled("Start again") and tab.is_disabled("Undo")
  tab.reload()
  wait(250ms)
  expect held(tab) == ["Harbour"] and has_clamps(tab, "1 clamp") and is_clamp_drawn(tab, 30)
  expect tab.is_disabled("Start again")
  stroke(tab, 6, 1s)
  expect lying(tab) == "22, 123, 399, 250" and tab.is_enabled("Start again")
}

test "one click on Start again leaves a building standing, and keeping it is the easy answer" {
  set_time_limit(2m)
  tab = open_studio()
  stroke(tab, 6, 2s)
  tab.click("Start again")
  expect ledger(tab) == ["5,350", "650", "0"]
  expect is_asking(tab) and tab.is_focused("Keep it")
  match each(0..3) {
    0 => tab.click("Keep it")
    1 => tab.press("escape")
    else => tab.press("enter")
  }

  expect not is_asking(tab) and ledger(tab) == ["5,350", "650", "0"]
  tab.reload()
  expect ledger(tab) == ["5,350", "650", "0"]
}

test "Start again names the city and its one building, and clearing them can be undone" {
  tab = open_studio()
  stroke(tab, 6, 2s)
  tab.click("Start again")
  expect tab.is_visible("Start Aubade again?") and tab.is_visible("1 building will come down.")
  tab.click("Clear the plate")
  expect not is_asking(tab) and ledger(tab) == ["6,000", "0", "0"]
  tab.click("Undo")
  expect ledger(tab) == ["5,350", "650", "0"]
}

test "a finished city keeps its tick if the question is never answered" {
  tab = open_studio()
  load_save(tab, SavedGame { ..finished(:cantilena), ticks: 600 })
  tab.click("Start again")
  expect tab.is_visible("Start Cantilena again?") and tab.is_visible("6 buildings will come down.")
  tab.reload()
  expect ledger(tab) == ["3,410", "2,590", "0"] and tab.is_visible("Cantilena ✓")
}

test "Start again doesn't ask when nothing stands" {
  tab = open_studio()
  stroke(tab, 62, 750ms)
  expect lying(tab) != poured
  tab.click("Start again")
  expect not is_asking(tab) and lying(tab) == poured
}

test "Start again ends a stroke, and asks about the building that the stroke raises" {
  set_time_limit(2m)
  tab = open_studio()
  (halo, is_touch) = (pixel_of(tab, lifted(rim.place_of(6), 0.0)), each(false, true))
  if is_touch { tab.finger_down(plate(), halo.x, halo.y) } else { tab.key_down("space") }
  wait(2s)
  tab.press_in("Start again", "enter")
  expect is_asking(tab) and ledger(tab) == ["5,350", "650", "0"]
  resting = counts(tab)
  wait(500ms)
  if is_touch { tab.finger_up() } else { tab.key_up("space") }
  tab.click("Keep it")
  expect counts(tab) == resting

  // The bow was let go behind the dialog, and has to be free for the next stroke.
  stroke(tab, 40, 250ms)
  expect counts(tab) != resting
}

test "asking stops the architect" {
  set_time_limit(2m)
  tab = open_studio()
  stroke(tab, 6, 2s)
  tab.click("Play for me")
  wait(1250ms)
  tab.click("Start again")
  resting = counts(tab)
  wait(2s)
  tab.click("Keep it")
  expect counts(tab) == resting and tab.attribute("Play for me", "aria-pressed") == "false"
}

test "the game's keys do nothing while it asks, even once the focus has left its buttons" {
  set_time_limit(2m)
  tab = open_studio()
  stroke(tab, 6, 2s)
  before = (counts(tab), caption(tab), tab.attribute(plate(), "aria-label"))
  tab.click("Start again")
  match each(0..3) {
    0 => {}
    1 => for _ in 0..2 { tab.press("tab") }
    else => {
      tab.point_at(css("dialog"), -40.0, -40.0)
      tab.pointer_down()
      tab.pointer_up()
    }
  }

  for command in keys.commands {
    tab.press(command.keys.replace("mod", "ctrl"))
    expect (counts(tab), caption(tab), tab.attribute(plate(), "aria-label")) == before
  }

  tab.key_down("space")
  wait(500ms)
  expect is_asking(tab) and counts(tab) == before.0
  expect tab.count(css(".controls [aria-pressed=true]")) == 0
}

test "another tab's stroke on this city closes the dialog, and nothing is cleared" {
  set_time_limit(2m)
  (asking, other) = (open_studio(), open_studio())
  stroke(asking, 6, 2s)
  asked_about = counts(asking)
  asking.click("Start again")
  expect is_asking(asking)
  stroke(other, 40, 250ms)
  wait(250ms)
  expect not is_asking(asking) and counts(asking) != asked_about
  expect counts(asking) == counts(other) and counts(other)[0] == "raised"
}

test "the question outlasts leaving the tab, and another tab's stroke on another city" {
  set_time_limit(2m)
  (asking, other) = (open_studio(), open_studio())
  stroke(asking, 6, 2s)
  asking.click("Start again")
  asking.hide()
  other.click("Carillon")
  stroke(other, 40, 250ms)
  asking.show()
  asking.click("Clear the plate")
  expect ledger(asking) == ["6,000", "0", "0"]
}
