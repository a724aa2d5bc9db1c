import json
import test_tabs { BrowserTab, css, open_blank_tab, wait }
import ./game/revisions { keep, revision_of }
import ./game/saves { SavedGame, Saves }
import ./helpers {
  after_strokes, at_the_brink, caption, counts, has_clamps, ledger, load_save, lying,
  open_small_studio, open_studio, point_to, poured, saves_in, space_for, start_stroke, stroke,
  strokes_saved,
}
import ./scene/clamps { resting_places }

with test_tabs

test "each city keeps its own sand, even after a reload" {
  tab = open_studio()
  stroke(tab, 6, 2s)
  tab.click("Carillon")
  expect ledger(tab) == ["7,000", "0", "0"] and counts(tab).size == 8
  tab.reload()
  expect ledger(tab) == ["7,000", "0", "0"]
  tab.click("Aubade")
  expect ledger(tab) == ["5,350", "650", "0"] and counts(tab)[0] == "raised"
}

test "a reload in the middle of a stroke keeps that stroke" {
  set_time_limit(2m)
  tab = open_studio()
  start_stroke(tab, 6)
  wait(2s)
  tab.reload()
  expect ledger(tab) == ["5,350", "650", "0"]
}

test "a save that can't be read gives a fresh plate" {
  tab = open_blank_tab()
  tab.store(:local, "saves", `{"city": 7`)
  tab.visit("/")
  expect ledger(tab) == ["6,000", "0", "0"]
}

test "play goes on when the browser's storage is full" {
  tab = open_studio()
  tab.set_storage_full(true)
  stroke(tab, 6, 2s)
  tab.click("Carillon")
  tab.click("Aubade")
  expect ledger(tab) == ["5,350", "650", "0"]
}

test "Undo takes back a stroke and the building that it raised, for good" {
  tab = open_studio()
  stroke(tab, 6, 2s)
  expect caption(tab) == "You’ve raised the Colonnade. The weight bends every figure."
  tab.click("Undo")
  expect lying(tab) == poured and tab.is_disabled("Undo")
  expect caption(tab).starts_with("Press and hold")
  tab.reload()
  expect ledger(tab) == ["6,000", "0", "0"]
}

test "a click that's too quick to move the sand isn't a stroke" {
  tab = open_studio()
  stroke(tab, 6, 0s)
  expect tab.is_disabled("Undo") and caption(tab).starts_with("Press and hold")
}

test "starting again can be undone, but Undo doesn't reach into another city" {
  tab = open_studio()
  stroke(tab, 6, 2s)
  for button in ["Start again", "Clear the plate"] { tab.click(button) }
  expect ledger(tab) == ["6,000", "0", "0"]
  tab.click("Undo")
  expect ledger(tab) == ["5,350", "650", "0"]
  tab.click("Cantilena")
  expect tab.is_disabled("Undo")
}

test "a city that's started again is still fresh after a reload, which keeps just that step" {
  tab = open_studio()
  stroke(tab, 6, 2s)
  for button in ["Start again", "Clear the plate"] { tab.click(button) }
  expect tab.is_enabled("Undo")
  tab.reload()
  expect ledger(tab) == ["6,000", "0", "0"]
  tab.click("Undo")
  expect ledger(tab) == ["5,350", "650", "0"] and tab.is_disabled("Undo")
}

test "Undo goes back 60 steps and no further, and Start again is one of them" {
  set_time_limit(5m)
  tab = open_small_studio(window: :upright)
  for _ in 0..61 { space_for(tab, 250ms) }
  expect strokes_saved(tab) == 61
  for button in ["Start again", "Clear the plate"] { tab.click(button) }
  for _ in 0..60 { tab.press("ctrl+z") }
  expect strokes_saved(tab) == 2 and tab.is_disabled("Undo")
}

test "the kept step counts among the 60" {
  set_time_limit(10m)
  (new_steps, strokes_left) = each((59, 0), (60, 1))
  tab = open_small_studio(window: :upright)
  space_for(tab, 250ms)
  tab.reload()
  for _ in 0..new_steps { space_for(tab, 250ms) }
  for _ in 0..60 { tab.press("ctrl+z") }
  expect strokes_saved(tab) == strokes_left and tab.is_disabled("Undo")
}

test "when two tabs bow the same city at once, both go on from the stroke that ends first" {
  set_time_limit(2m)
  (halo, rose) = (open_studio(), open_studio())
  start_stroke(halo, 6)
  start_stroke(rose, 90)
  wait(2s)
  (earlier, later) = each((halo, rose), (rose, halo))
  kept: List<Text> = if earlier == halo { ["5,350", "650", "0"] } else { ["5,998", "0", "2"] }
  earlier.pointer_up()
  later.pointer_up()
  wait(250ms)
  expect ledger(halo) == kept and ledger(rose) == kept
  expect caption(later) == "This is the city as you left it in another tab."
  expect earlier.is_enabled("Undo") and later.is_enabled("Undo")
  for tab in [earlier, later] {
    tab.reload()
    expect ledger(tab) == kept
  }
}

test "a stroke in a tab that was left open doesn't pull down what another tab has built" {
  set_time_limit(2m)
  (left_open, busy) = (open_studio(), open_studio())
  stroke(busy, 6, 2s)
  wait(250ms)
  stroke(left_open, 40, 250ms)
  busy.reload()
  expect counts(busy)[0] == "raised" and strokes_saved(busy) == 2
}

// Saves Aubade with its colonnade standing, as another tab would.
fn build_elsewhere(tab: BrowserTab, is_heard: Bool) {
  built = after_strokes(:aubade, [6], 120)
  var stored = saves_in(tab)
  keep(edit stored, SavedGame(built), revision_of(stored, :aubade))
  tab.store(:local, "saves", json.encode(stored), is_heard: is_heard)
}

type Saving = lift_bow | leave_tab | leave_city | open_help | undo | start_again | play_for_me

test "however a tab that has fallen behind comes to save, it takes up the newer city instead" {
  set_time_limit(5m)
  tab = open_small_studio(window: :upright)
  stroke(tab, 40, 250ms)
  saving = each(Saving.all)
  if saving is :lift_bow | :leave_tab | :leave_city | :open_help {
    tab.key_down("space")
    wait(250ms)
  }

  build_elsewhere(tab, each(true, false))
  match saving {
    :lift_bow => tab.key_up("space")
    :leave_tab => tab.hide()
    :leave_city => for city in ["Carillon", "Aubade"] { tab.click(city) }
    :open_help => for button in ["How to play", "Close"] { tab.click(button) }
    :undo => tab.press("ctrl+z")
    :start_again => if counts(tab)[0] != "raised" { tab.click("Start again") }
    :play_for_me => {
      tab.click("Play for me")
      wait(2s)
    }
  }

  expect counts(tab)[0] == "raised" and (saving is :play_for_me or tab.is_disabled("Undo"))
  tab.reload()
  expect counts(tab)[0] == "raised"
}

type Cause = hint_in_stroke | hint_in_drag | drop_clamp | clamp_key

test "a tab that has fallen behind says so when a clamp or a hint makes it save" {
  set_time_limit(3m)
  tab = open_small_studio()
  stroke(tab, 40, 250ms)
  cause = each(Cause.all)
  if cause is :hint_in_stroke { tab.key_down("space") }
  if cause is :hint_in_drag | :drop_clamp {
    point_to(tab, resting_places[0])
    tab.pointer_down()
    point_to(tab, rim.place_of(30))
  }

  wait(250ms)
  build_elsewhere(tab, false)
  match cause {
    :hint_in_stroke | :hint_in_drag => tab.press("h")
    :drop_clamp => tab.pointer_up()
    :clamp_key => tab.press("c")
  }

  wait(1s)
  expect counts(tab)[0] == "raised" and has_clamps(tab, "0 clamps")
  expect caption(tab) == "This is the city as you left it in another tab."
}

test "a yes clears nothing if another tab has changed the city, though this one hasn't heard" {
  tab = open_studio()
  stroke(tab, 6, 2s)
  tab.click("Start again")
  build_elsewhere(tab, false)
  tab.click("Clear the plate")
  expect counts(tab)[0] == "raised" and saves_in(tab).games[0].raised == [:colonnade]
}

test "a stroke and its Undo outlast another tab's change that brings no news of this city" {
  set_time_limit(2m)
  tab = open_studio()
  stroke(tab, 6, 250ms)
  start_stroke(tab, 6)
  var stored = saves_in(tab)
  keep(edit stored, SavedGame(Game(:carillon)), 0)
  stored.city = :carillon
  tab.store(:local, "saves", each(some(json.encode(stored)), none))
  wait(2s)
  tab.pointer_up()
  expect counts(tab)[0] == "raised"
  for _ in 0..2 { tab.click("Undo") }
  expect caption(tab).starts_with("Press and hold")
}

test "two tabs that play different cities keep both" {
  set_time_limit(2m)
  (first, second) = (open_studio(), open_studio())
  second.click("Carillon")
  stroke(second, 18, 1s)
  carillon = ledger(second)
  expect carillon != ["7,000", "0", "0"]
  stroke(first, 6, 2s)
  first.click("Carillon")
  second.click("Aubade")
  expect ledger(first) == carillon and ledger(second) == ["5,350", "650", "0"]
}

test "a tab that slept through another city's save doesn't erase it" {
  var carillon = Game(:carillon)
  carillon.shake(carillon.figure(18, []), 60)
  tab = open_studio()
  tab.store(:local, "saves", json.encode(Saves { games: [SavedGame(carillon)] }), is_heard: false)
  stroke(tab, 6, 250ms)
  tab.reload()
  tab.click("Carillon")
  expect carillon.tally().spilled > 0 and ledger(tab)[2] == "{carillon.tally().spilled}"
}

test "the page says so as soon as there's too little sand left" {
  tab = open_studio()
  load_save(tab, at_the_brink(0))
  expect tab.texts(css(".spare")) == ["0 to spare"] and not caption(tab).starts_with("Too much")
  start_stroke(tab, 18)
  wait(500ms)
  expect caption(tab) == "Too much sand has spilled to finish this city. Lift the bow."
  tab.pointer_up()
  loose = ledger(tab)[0].replace(",", "").to_int() else panic("it isn't a number")
  expect tab.texts(css(".spare")) == ["{(2060 - loose).with_commas()} too few to finish"]
  expect caption(tab) == "Too much sand has spilled to finish this city. Undo, or start again."
  tab.click("Undo")
  expect tab.texts(css(".spare")) == ["0 to spare"]
}

test "a lost city doesn't offer an Undo that has been forgotten" {
  lost = SavedGame {
    ..SavedGame(Game(:aubade)),
    loose: [],
    spilled: List.filled(6000, (i16(0), i16(10010))),
    ticks: 60,
  }

  tab = open_studio()
  load_save(tab, lost)
  expect tab.is_disabled("Undo") and tab.is_enabled("Start again")
  expect caption(tab) == "Too much sand has spilled to finish this city. Start again."
}
