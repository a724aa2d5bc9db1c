import json
import test_tabs { BrowserTab, css, wait }
import ./game/cities { Building, City }
import ./helpers {
  caption, has_clamps, held, hold_button, ledger, lying, open_studio, point_to, poured, saves_in,
  stroke, strokes_saved, toggle_hold,
}
import ./plate/rim
import ./scene/clamps { resting_places }

with test_tabs

// The Colonnade is held, with more than enough sand on it.
fn open_brimming() -> BrowserTab {
  tab = open_studio()
  toggle_hold(tab, :colonnade)
  stroke(tab, 6, 2s)
  tab
}

test "a held building waits, and its release is one step of Undo and no stroke" {
  set_time_limit(2m)
  tab = open_studio()
  toggle_hold(tab, :colonnade)
  expect tab.is_disabled("Undo")
  always(() => not caption(tab).contains("Lift the bow"), () => stroke(tab, 6, 2s))
  expect ledger(tab) == ["6,000", "0", "0"] and lying(tab) == "873, 0, 110, 0"
  toggle_hold(tab, :colonnade)
  expect ledger(tab) == ["5,350", "650", "0"] and strokes_saved(tab) == 1
  expect caption(tab).starts_with("You’ve raised the Colonnade")
  expect not tab.is_visible(hold_button(:colonnade))
  tab.press("ctrl+z")
  expect ledger(tab) == ["6,000", "0", "0"] and lying(tab) == "873, 0, 110, 0"
  expect held(tab) == ["Colonnade"]
  toggle_hold(tab, :colonnade)
  stroke(tab, 40, 1s)
  expect lying(tab) == "raised, 0, 212, 297"
}

test "held sand can be bowed away, and a hold follows Undo, a reload and its own city" {
  set_time_limit(2m)
  tab = open_brimming()
  stroke(tab, 40, 1s)
  expect lying(tab) == "1, 1, 0, 199"
  toggle_hold(tab, :colonnade)
  expect lying(tab) == "1, 1, 0, 199" and held(tab).is_empty()
  tab.click("Undo")
  expect lying(tab) == "873, 0, 110, 0" and held(tab) == ["Colonnade"]
  tab.reload()
  expect lying(tab) == "873, 0, 110, 0" and held(tab) == ["Colonnade"]
  tab.click("Cantilena")
  expect held(tab).is_empty()
  for button in ["Aubade", "Start again"] { tab.click(button) }
  expect tab.count(css("dialog")) == 0 and held(tab).is_empty()
  tab.click("Undo")
  expect lying(tab) == "873, 0, 110, 0" and held(tab) == ["Colonnade"]
}

test "a release raises that building alone, and is no step if it raises nothing" {
  set_time_limit(3m)
  tab = open_studio()
  tab.click("Carillon")
  for site in City.carillon.sites() { toggle_hold(tab, site.building) }
  for notch in [30, 2, 54] { stroke(tab, notch, 1s) }
  expect ledger(tab) == ["7,000", "0", "0"] and lying(tab) == "0, 431, 386, 0, 2, 0, 2, 420"
  toggle_hold(tab, :harbour)
  expect ledger(tab) == ["6,580", "420", "0"] and lying(tab) == "0, 431, 386, 0, 2, 0, 2, raised"
  for building in [Building.gate, Building.colonnade] {
    toggle_hold(tab, building)
    expect ledger(tab) == ["6,230", "770", "0"]
  }

  tab.click("Undo")
  expect ledger(tab) == ["6,580", "420", "0"] and held(tab) == tab.texts(css(".name"))[..7]
}

test "a release during a stroke counts when the bow lifts, and Undo takes back both" {
  set_time_limit(2m)
  tab = open_studio()
  toggle_hold(tab, :colonnade)
  tab.key_down("space")
  wait(1500ms)
  toggle_hold(tab, :colonnade)
  expect ledger(tab) == ["6,000", "0", "0"] and caption(tab).ends_with("Lift the bow!")
  wait(500ms)
  tab.key_up("space")
  expect ledger(tab) == ["5,350", "650", "0"] and lying(tab) == "raised, 0, 110, 0"
  tab.click("Undo")
  expect lying(tab) == poured and held(tab) == ["Colonnade"] and tab.is_disabled("Undo")
  expect held(open_studio()) == ["Colonnade"]

  var stored = saves_in(tab)
  stored.games[0].held.push("gate")
  tab.store(:local, "saves", json.encode(stored))
  tab.reload()
  expect held(tab) == ["Colonnade"] and caption(tab).starts_with("Press and hold")
}

test "a hold during a stroke counts when the bow lifts" {
  set_time_limit(2m)
  tab = open_studio()
  tab.key_down("space")
  wait(1500ms)
  toggle_hold(tab, :colonnade)
  wait(500ms)
  tab.key_up("space")
  expect lying(tab) == "873, 0, 110, 0"
  tab.click("Undo")
  expect held(tab).is_empty() and tab.is_disabled("Undo")
}

test "a release during a press that's too quick to be a stroke still raises its building" {
  set_time_limit(2m)
  tab = open_brimming()
  tab.key_down("space")
  toggle_hold(tab, :colonnade)
  tab.key_up("space")
  expect lying(tab) == "raised, 0, 110, 0" and saves_in(tab).games[0].raised == [:colonnade]
  expect strokes_saved(tab) == 1
  tab.click("Undo")
  expect lying(tab) == "873, 0, 110, 0" and held(tab) == ["Colonnade"]
}

test "a tab that follows a release in mid-stroke leaves nothing waiting, and the stroke goes on" {
  set_time_limit(2m)
  bowing = open_brimming()
  other = open_studio()
  bowing.key_down("space")
  toggle_hold(bowing, :colonnade)
  wait(1s)
  expect lying(other) == "raised, 0, 110, 0" and ledger(bowing) == ["6,000", "0", "0"]
  toggle_hold(bowing, :colonnade)
  bowing.key_up("space")
  wait(250ms)
  expect held(other) == ["Colonnade"]
    and lying(other) == lying(bowing)
    and strokes_saved(other) == 2
}

test "a change of hold during a drag neither saves the clamp nor gives it to Undo" {
  set_time_limit(2m)
  tab = open_brimming()
  point_to(tab, resting_places[0])
  tab.pointer_down()
  point_to(tab, rim.place_of(30))
  tab.press_in(hold_button(:colonnade), "enter")
  expect lying(tab) == "raised, 0, 110, 0" and saves_in(tab).games[0].clamps.is_empty()
  tab.pointer_up()
  expect saves_in(tab).games[0].clamps == [30]
  tab.click("Undo")
  expect has_clamps(tab, "0 clamps") and held(tab) == ["Colonnade"]
}
