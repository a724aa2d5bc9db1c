import json
import test_tabs { BrowserTab, css, wait }
import ./game/cities { City }
import ./game/opening
import ./game/shelf { Shelf }
import ./game/snapshots { SavedSnapshot }
import ./helpers {
  after_one, after_two, bow_two_strokes, caption, carillon_bowed, drag, has_clamps, held,
  is_clamp_drawn, ledger, load_save, lying, open_small_studio, open_studio, poured, saves_in,
  solution_of, space_for, start_stroke, stranded, stroke, strokes_saved, toggle_hold,
}
import ./plate/rim
import ./scene/clamps { resting_places }

with test_tabs

test "the last stroke can be undone after a reload, and stays undone" {
  set_time_limit(2m)
  tab = open_studio()
  bow_two_strokes(tab)
  tab.reload()
  expect lying(tab) == after_two and tab.is_enabled("Undo")
  tab.click("Undo")
  expect ledger(tab) == ["5,350", "650", "0"] and lying(tab) == after_one
  expect tab.is_disabled("Undo")
  tab.reload()
  expect lying(tab) == after_one and tab.is_disabled("Undo")
}

test "after an Undo, the kept step is the one that's now next" {
  set_time_limit(2m)
  tab = open_studio()
  bow_two_strokes(tab)
  tab.click("Undo")
  tab.reload()
  tab.click("Undo")
  expect lying(tab) == poured and tab.is_disabled("Undo") and tab.is_disabled("Start again")
}

test "each city keeps its own step, and Undo leaves the others alone" {
  set_time_limit(2m)
  tab = open_studio()
  stroke(tab, 6, 2s)
  tab.click("Carillon")
  stroke(tab, 30, 1s)
  carillon = saves_in(tab).games[1]
  expect lying(tab) == carillon_bowed and carillon.city == :carillon
  tab.click("Cantilena")
  expect tab.is_disabled("Undo")
  for button in ["Aubade", "Undo"] { tab.click(button) }
  expect lying(tab) == poured and saves_in(tab).games.has(carillon)
  tab.click("Carillon")
  expect lying(tab) == carillon_bowed
  tab.click("Undo")
  expect lying(tab) == "286, 175, 93, 163, 190, 140, 81, 154"
}

test "a release is kept as a step, through later changes of a hold and a clamp" {
  set_time_limit(2m)
  tab = open_studio()
  toggle_hold(tab, :colonnade)
  stroke(tab, 6, 2s)
  toggle_hold(tab, :colonnade)
  toggle_hold(tab, :harbour)
  drag(tab, resting_places[0], rim.place_of(90))
  tab.reload()
  expect has_clamps(tab, "1 clamp") and held(tab) == ["Harbour"]
  tab.click("Undo")
  expect ledger(tab) == ["6,000", "0", "0"] and lying(tab) == "873, 0, 110, 0"
  expect has_clamps(tab, "0 clamps") and held(tab) == ["Colonnade"]
}

test "a stroke isn't the kept step until it ends, though a clamp and a hold are saved during it" {
  set_time_limit(2m)
  tab = open_studio()
  bow_two_strokes(tab)
  kept = saves_in(tab).games[0].step
  tab.key_down("space")
  wait(250ms)
  tab.press("c")
  toggle_hold(tab, :harbour)
  saved = saves_in(tab).games[0]
  expect saved.clamps.size == 1 and saved.held == ["harbour"] and saved.step == kept
  tab.reload()
  tab.click("Undo")
  expect lying(tab) == after_two and has_clamps(tab, "0 clamps") and held(tab).is_empty()
}

test "a city that's started again is still fresh after a reload, which keeps just that step" {
  tab = open_studio()
  stroke(tab, 6, 2s)
  for button in ["Start again", "Clear the plate"] { tab.click(button) }
  expect tab.is_enabled("Undo")
  tab.reload()
  expect ledger(tab) == ["6,000", "0", "0"]
  tab.click("Undo")
  expect ledger(tab) == ["5,350", "650", "0"] and tab.is_disabled("Undo")
}

test "Start again is kept as a step, with the holds and clamps that it took off" {
  set_time_limit(2m)
  tab = open_studio()
  stroke(tab, 6, 2s)
  toggle_hold(tab, :harbour)
  drag(tab, resting_places[0], rim.place_of(90))
  for button in ["Start again", "Clear the plate", "Cantilena"] { tab.click(button) }
  tab.reload()
  for button in ["Aubade", "Undo"] { tab.click(button) }
  wait(250ms)
  expect ledger(tab) == ["5,350", "650", "0"] and held(tab) == ["Harbour"]
  expect has_clamps(tab, "1 clamp") and is_clamp_drawn(tab, 90)
  expect opening.clamps_of(Shelf(saves_in(tab)), :aubade) == [90]
}

test "the architect's first move of the clamps is kept as a step" {
  set_time_limit(2m)
  tab = open_studio()
  load_save(tab, stranded())
  tab.click("Play for me")
  wait(500ms)
  tab.reload()
  expect has_clamps(tab, "1 clamp")
  tab.click("Undo")
  expect has_clamps(tab, "0 clamps") and tab.is_disabled("Undo")
}

test "a quick game sees the tip about Try and Hold, and its last stroke can be undone on return" {
  set_time_limit(3m)
  tab = open_studio()
  for i, notch in solution_of(:aubade) {
    stroke(tab, notch, 1s)
    if i == 4 { expect caption(tab).starts_with("Try a building") }
  }

  for button in ["On to Cantilena", "Aubade ✓"] { tab.click(button) }
  expect tab.count(css(".plaque")) == 1
  tab.click("Undo")
  expect ledger(tab) == ["4,291", "1,620", "89"] and lying(tab) == "raised, raised, 438, raised"
  expect tab.count(css(".tick")) == 0 and tab.count(css(".plaque")) == 0
  expect tab.is_disabled("Undo")
}

test "a tab that follows another takes up the kept step, in place of its own" {
  set_time_limit(2m)
  (first, second) = (open_studio(), open_studio())
  bow_two_strokes(first)
  wait(250ms)
  second.click("Undo")
  wait(250ms)
  for tab in [first, second] { expect lying(tab) == after_one and tab.is_disabled("Undo") }
}

test "Undo in a tab that has fallen behind only catches up, even in the middle of a stroke" {
  set_time_limit(2m)
  tab = open_studio()
  bow_two_strokes(tab)
  var newer = saves_in(tab)
  newer.games[0].revision = 9
  tab.click("Undo")
  if each(false, true) {
    start_stroke(tab, 70)
    wait(250ms)
  }

  tab.store(:local, "saves", json.encode(newer), is_heard: false)
  tab.press("ctrl+z")
  expect lying(tab) == after_two and saves_in(tab) == newer
  expect caption(tab) == "This is the city as you left it in another tab."
  tab.press("ctrl+z")
  expect lying(tab) == after_one and tab.is_disabled("Undo")
}

test "new steps go on top of the kept one" {
  set_time_limit(2m)
  tab = open_studio()
  bow_two_strokes(tab)
  tab.reload()
  stroke(tab, 70, 1s)
  tab.click("Undo")
  expect lying(tab) == after_two
  tab.click("Undo")
  expect lying(tab) == after_one and tab.is_disabled("Undo")
}

test "the kept step counts among the 60" {
  set_time_limit(10m)
  (new_steps, strokes_left) = each((59, 0), (60, 1))
  tab = open_small_studio(window: :upright)
  space_for(tab, 250ms)
  tab.reload()
  for _ in 0..new_steps { space_for(tab, 250ms) }
  for _ in 0..60 { tab.press("ctrl+z") }
  expect strokes_saved(tab) == strokes_left and tab.is_disabled("Undo")
}

test "after the kept step is undone, the same stroke gives the same result" {
  set_time_limit(2m)
  tab = open_studio()
  bow_two_strokes(tab)
  first_time = saves_in(tab).games[0]
  tab.reload()
  tab.click("Undo")
  stroke(tab, 40, 1s)
  expect lying(tab) == after_two and saves_in(tab).games[0].loose == first_time.loose
}

type Fault = grain_short | other_city | unknown_city | not_a_step | null | deeply_nested | missing

fn spoiled(take step: SavedSnapshot, fault: Fault) -> Text? {
  match fault {
    :grain_short => json.encode(SavedSnapshot { ..step, grains: step.grains[1..] })
    :other_city => json.encode(SavedSnapshot { ..step, city: :cantilena })
    :unknown_city => json.encode(step).replace("aubade", "atlantis")
    :not_a_step => `[1e999, "\ud800", {"a": 1, "a": 2}]`
    :null => "null"
    :deeply_nested => "[".repeat(20000) + "]".repeat(20000)
    :missing => none
  }
}

test "a kept step that can't be used is dropped without a word, and the city opens as it was" {
  set_time_limit(5m)
  tab = open_studio()
  bow_two_strokes(tab)
  (stored, words) = (saves_in(tab), caption(tab))
  step = (stored.games[0].step else panic("no step is kept")).decode<SavedSnapshot>()
  for fault in Fault.all {
    var altered = copy stored
    altered.games[0].step =
      spoiled(step, fault).map(text => { json.RawJson.read_json(text) else panic("it isn't JSON") })

    tab.store(:local, "saves", json.encode(altered))
    tab.reload()
    expect lying(tab) == after_two and tab.is_disabled("Undo") and caption(tab) == words

    // The bad step is written out again along with another city's save.
    tab.click("Carillon")
    tab.press("c")
    tab.reload()
    expect has_clamps(tab, "1 clamp")
    tab.click("Aubade")
    expect lying(tab) == after_two and tab.is_disabled("Undo") and caption(tab) == words
  }
}
