import test_tabs { BrowserTab, css, wait }
import ./game/game { Game }
import ./game/saves { SavedGame }
import ./helpers {
  caption, drag, ledger, load_save, lying, open_small_studio, open_studio, point_to, start_stroke,
  stroke, toggle_hold, toggle_try,
}
import ./plate/rim { Notch }
import ./scene/clamps { resting_places }

with test_tabs

fn being_tried(tab: BrowserTab) -> List<Text> {
  tab.texts(css("li:has(.try[aria-pressed=true]) .name"))
}

fn marked(tab: BrowserTab) -> List<Text> { tab.texts(css("li:has(.reach) .name")) }

fn put_bow(tab: BrowserTab, notch: Notch) { point_to(tab, rim.place_of(notch)) }

test "what comes in reach follows the bow, the clamps and all that's tried" {
  set_time_limit(2m)
  tab = open_studio()
  put_bow(tab, 19)
  toggle_try(tab, :observatory)
  expect marked(tab) == ["Harbour"] and tab.is_visible("comes in reach")
  put_bow(tab, 20)
  expect marked(tab).is_empty()
  toggle_try(tab, :colonnade)
  expect marked(tab) == ["Rotunda", "Harbour"]
  toggle_try(tab, :observatory)
  expect marked(tab) == ["Harbour"] and tab.stored(:local, "saves") is none
  drag(tab, resting_places[0], rim.place_of(90))
  put_bow(tab, 20)
  expect marked(tab) == ["Rotunda"] and tab.is_disabled("Undo")
  tab.reload()
  expect being_tried(tab).is_empty() and marked(tab).is_empty()
}

test "trying moves no grain, and ends for good for a building that rises" {
  set_time_limit(2m)
  tab = open_studio()
  for building in [Building.colonnade, Building.harbour] { toggle_try(tab, building) }
  stroke(tab, 6, 2s)
  expect ledger(tab) == ["5,350", "650", "0"] and lying(tab) == "raised, 0, 110, 0"
  expect being_tried(tab) == ["Harbour"]
  tab.click("Undo")
  expect being_tried(tab) == ["Harbour"]
}

type Rising = release | undo | other_tab

test "however a building comes to stand, it alone stops being tried" {
  set_time_limit(3m)
  rising = each(Rising.all)
  tab = open_small_studio()
  toggle_hold(tab, :colonnade)
  stroke(tab, 6, 2s)
  if rising == :undo {
    toggle_hold(tab, :colonnade)
    for button in ["Start again", "Clear the plate"] { tab.click(button) }
  }

  for building in [Building.colonnade, Building.harbour] { toggle_try(tab, building) }
  actor = if rising == :other_tab { open_studio() } else { tab }
  if rising == :undo { tab.click("Undo") } else { toggle_hold(actor, :colonnade) }
  wait(250ms)
  expect ledger(tab)[1] == "650"
  actor.click("Undo")
  wait(250ms)
  expect ledger(tab)[1] == "0" and being_tried(tab) == ["Harbour"]
}

test "Start again and a change of city end all trying, but keeping the city doesn't" {
  set_time_limit(2m)
  tab = open_studio()
  stroke(tab, 6, 2s)
  toggle_try(tab, :harbour)
  for button in ["Start again", "Keep it", "Aubade"] { tab.click(button) }
  expect being_tried(tab) == ["Harbour"]
  for button in each(["Start again", "Clear the plate"], ["Carillon", "Aubade"]) {
    tab.click(button)
  }

  expect being_tried(tab).is_empty()
}

test "trying leaves a hint, the architect and the plate's pitch alone" {
  set_time_limit(2m)
  tab = open_studio()
  tab.click("Hint")
  wait(500ms)
  toggle_try(tab, :rotunda)
  expect caption(tab) == "For the Rotunda, hold each green mark for a second: Wheel, then Compass."
  tab.click("Play for me")
  wait(1250ms)
  toggle_try(tab, :harbour)
  wait(2s)
  expect tab.texts(css(".raised .name")) == ["Rotunda"]
  for button in ["Play for me", "Undo", "Undo"] { tab.click(button) }
  start_stroke(tab, 114)
  expect being_tried(tab) == ["Harbour"] and caption(tab).starts_with("The Crown, at 1347 Hz.")
}

test "How to play and the second tip explain both toggles" {
  set_time_limit(2m)
  tab = open_studio()
  load_save(tab, SavedGame { ..SavedGame(Game(:aubade)), strokes: 4 })
  expect caption(tab).contains("Try a building") and caption(tab).contains("Hold one")
  tab.click("How to play")
  expect tab.has_text(css("dialog"), "Press Try") and tab.has_text(css("dialog"), "Press Hold")
}
