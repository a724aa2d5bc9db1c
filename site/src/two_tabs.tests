// Two tabs that play at once, and a tab that has fallen behind another.
import json
import test_tabs { BrowserTab, wait }
import ./game/game { Game }
import ./game/revisions { keep, revision_of }
import ./game/saves { SavedGame, Saves }
import ./helpers {
  after_strokes, caption, counts, has_clamps, ledger, open_small_studio, open_studio, point_to,
  saves_in, start_stroke, stroke, strokes_saved,
}
import ./plate/rim
import ./scene/clamps { resting_places }

with test_tabs

test "when two tabs bow the same city at once, both go on from the stroke that ends first" {
  set_time_limit(2m)
  (halo, rose) = (open_studio(), open_studio())
  start_stroke(halo, 6)
  start_stroke(rose, 90)
  wait(2s)
  (earlier, later) = each((halo, rose), (rose, halo))
  kept: List<Text> = if earlier == halo { ["5,350", "650", "0"] } else { ["5,998", "0", "2"] }
  earlier.pointer_up()
  later.pointer_up()
  wait(250ms)
  expect ledger(halo) == kept and ledger(rose) == kept
  expect caption(later) == "This is the city as you left it in another tab."
  expect earlier.is_enabled("Undo") and later.is_enabled("Undo")
  for tab in [earlier, later] {
    tab.reload()
    expect ledger(tab) == kept
  }
}

test "a stroke in a tab that was left open doesn't pull down what another tab has built" {
  set_time_limit(2m)
  (left_open, busy) = (open_studio(), open_studio())
  stroke(busy, 6, 2s)
  wait(250ms)
  stroke(left_open, 40, 250ms)
  busy.reload()
  expect counts(busy)[0] == "raised" and strokes_saved(busy) == 2
}

// Saves Aubade with its colonnade standing, as another tab would.
fn build_elsewhere(tab: BrowserTab, is_heard: Bool) {
  built = after_strokes(:aubade, [6], 120)
  var stored = saves_in(tab)
  keep(edit stored, SavedGame(built), revision_of(stored, :aubade))
  tab.store(:local, "saves", json.encode(stored), is_heard: is_heard)
}

type Saving = lift_bow | leave_tab | leave_city | open_help | undo | start_again | play_for_me

test "however a tab that has fallen behind comes to save, it takes up the newer city instead" {
  set_time_limit(5m)
  tab = open_small_studio(window: :upright)
  stroke(tab, 40, 250ms)
  saving = each(Saving.all)
  if saving is :lift_bow | :leave_tab | :leave_city | :open_help {
    tab.key_down("space")
    wait(250ms)
  }

  build_elsewhere(tab, each(true, false))
  match saving {
    :lift_bow => tab.key_up("space")
    :leave_tab => tab.hide()
    :leave_city => for city in ["Carillon", "Aubade"] { tab.click(city) }
    :open_help => for button in ["How to play", "Close"] { tab.click(button) }
    :undo => tab.press("ctrl+z")
    :start_again => if counts(tab)[0] != "raised" { tab.click("Start again") }
    :play_for_me => {
      tab.click("Play for me")
      wait(2s)
    }
  }

  expect counts(tab)[0] == "raised" and (saving is :play_for_me or tab.is_disabled("Undo"))
  tab.reload()
  expect counts(tab)[0] == "raised"
}

type Cause = hint_in_stroke | hint_in_drag | drop_clamp | clamp_key

test "a tab that has fallen behind says so when a clamp or a hint makes it save" {
  set_time_limit(3m)
  tab = open_small_studio()
  stroke(tab, 40, 250ms)
  cause = each(Cause.all)
  if cause is :hint_in_stroke { tab.key_down("space") }
  if cause is :hint_in_drag | :drop_clamp {
    point_to(tab, resting_places[0])
    tab.pointer_down()
    point_to(tab, rim.place_of(30))
  }

  wait(250ms)
  build_elsewhere(tab, false)
  match cause {
    :hint_in_stroke | :hint_in_drag => tab.press("h")
    :drop_clamp => tab.pointer_up()
    :clamp_key => tab.press("c")
  }

  wait(1s)
  expect counts(tab)[0] == "raised" and has_clamps(tab, "0 clamps")
  expect caption(tab) == "This is the city as you left it in another tab."
}

test "a yes clears nothing if another tab has changed the city, though this one hasn't heard" {
  tab = open_studio()
  stroke(tab, 6, 2s)
  tab.click("Start again")
  build_elsewhere(tab, false)
  tab.click("Clear the plate")
  expect counts(tab)[0] == "raised" and saves_in(tab).games[0].raised == [:colonnade]
}

test "a stroke and its Undo outlast another tab's change that brings no news of this city" {
  set_time_limit(2m)
  tab = open_studio()
  stroke(tab, 6, 250ms)
  start_stroke(tab, 6)
  var stored = saves_in(tab)
  keep(edit stored, SavedGame(Game(:carillon)), 0)
  stored.city = :carillon
  tab.store(:local, "saves", each(some(json.encode(stored)), none))
  wait(2s)
  tab.pointer_up()
  expect counts(tab)[0] == "raised"
  for _ in 0..2 { tab.click("Undo") }
  expect caption(tab).starts_with("Press and hold")
}

test "two tabs that play different cities keep both" {
  set_time_limit(2m)
  (first, second) = (open_studio(), open_studio())
  second.click("Carillon")
  stroke(second, 18, 1s)
  carillon = ledger(second)
  expect carillon != ["7,000", "0", "0"]
  stroke(first, 6, 2s)
  first.click("Carillon")
  second.click("Aubade")
  expect ledger(first) == carillon and ledger(second) == ["5,350", "650", "0"]
}

test "a tab that slept through another city's save doesn't erase it" {
  var carillon = Game(:carillon)
  carillon.shake(carillon.figure(18, []), 60)
  tab = open_studio()
  tab.store(:local, "saves", json.encode(Saves { games: [SavedGame(carillon)] }), is_heard: false)
  stroke(tab, 6, 250ms)
  tab.reload()
  tab.click("Carillon")
  expect carillon.tally().spilled > 0 and ledger(tab)[2] == "{carillon.tally().spilled}"
}
