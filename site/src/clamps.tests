import test_tabs { BrowserTab, wait }
import ./geometry { point }
import ./helpers {
  caption, counts, drag, has_clamps, is_clamp_drawn, ledger, load_save, lying, open_small_studio,
  open_studio, point_to, poured, saves_in, start_stroke, stranded, stroke, strokes_saved,
}
import ./plate/rim { Notch }
import ./scene/clamps { resting_places }

with test_tabs

fn take_off(tab: BrowserTab, notch: Notch) { drag(tab, rim.place_of(notch), point(0.0, 0.0)) }

// Both clamps have to be on the table.
fn set_clamps(tab: BrowserTab, notches: [Notch]) {
  for i, notch in notches { drag(tab, resting_places[i], rim.place_of(notch)) }
}

fn expect_clamps(tab: BrowserTab, notches: [Notch]) {
  wait(250ms)
  expect has_clamps(tab, notches.size.with_noun("clamp", "clamps"))
  expect notches.all(notch => is_clamp_drawn(tab, notch))
}

test "Undo puts a clamp back, so the same stroke gives the same result" {
  set_time_limit(2m)
  clamped: List<Text> = ["22 of 650", "123 of 550", "397 of 440", "250 of 420"]
  tab = open_studio()
  set_clamps(tab, [30])
  stroke(tab, 6, 1s)
  expect ledger(tab) == ["5,994", "0", "6"] and counts(tab) == clamped
  take_off(tab, 30)
  point_to(tab, rim.place_of(30))
  tab.press("ctrl+z")
  expect ledger(tab) == ["6,000", "0", "0"]
  expect_clamps(tab, [30])
  stroke(tab, 6, 1s)
  expect ledger(tab) == ["5,994", "0", "6"] and counts(tab) == clamped
}

test "each city keeps its own clamps, though no stroke was made" {
  set_time_limit(2m)
  tab = open_studio()
  set_clamps(tab, [30])
  tab.reload()
  expect_clamps(tab, [30])
  tab.click("Cantilena")
  expect_clamps(tab, [])
  tab.click("Aubade")
  expect_clamps(tab, [30])
  take_off(tab, 30)
  tab.reload()
  expect_clamps(tab, [])
}

type Step = stroke | stroke_that_clamps | stroke_that_unclamps | start_again

test "Undo brings back the clamps from before any step, whatever became of them since" {
  set_time_limit(5m)
  (step, before) = (each(Step.all), each(List<Notch>(), [25, 100]))
  tab = open_small_studio()
  stroke(tab, 40, 250ms)
  set_clamps(tab, before)
  earlier = counts(tab)
  if step == :start_again {
    tab.click("Start again")
  } else {
    start_stroke(tab, 70)
    wait(250ms)
    if step == :stroke_that_clamps { tab.press("c") }
    if step == :stroke_that_unclamps { tab.press("x") }
    tab.pointer_up()
  }

  for key in ["x", "c", "ctrl+z"] { tab.press(key) }
  expect_clamps(tab, before)
  expect counts(tab) == earlier

  // No move of a clamp was a step, so just the first stroke is left.
  tab.click("Undo")
  expect_clamps(tab, [])
  expect tab.is_disabled("Undo")
}

// Each way to change the clamps, with those that it leaves if there was one at notch 25.
table Change       | leaves: List<Notch> {
  drag_on          | [25, 100]
  drag_along       | [100]
  drag_off         | []
  key_on           | [25, 6]
  key_off          | []
  key_while_bowing | [25, 6]
  undo             | []
  start_again      | []
}

fn make(tab: BrowserTab, change: Change) {
  match change {
    :drag_on => drag(tab, resting_places[1], rim.place_of(100))
    :drag_along => drag(tab, rim.place_of(25), rim.place_of(100))
    :drag_off => take_off(tab, 25)
    :key_on => tab.press("c")
    :key_off => tab.press("x")
    :key_while_bowing => {
      tab.key_down("space")
      tab.press("c")
    }
    :undo => tab.click("Undo")
    :start_again => tab.click("Start again")
  }
}

test "however the clamps were changed, a reload finds them so" {
  set_time_limit(5m)
  change = each(Change.all)
  tab = open_small_studio()
  stroke(tab, 6, 250ms)
  set_clamps(tab, [25])
  make(tab, change)
  tab.reload()
  expect_clamps(tab, change.leaves)
}

test "a clamp that the architect sets is kept too" {
  set_time_limit(2m)
  tab = open_studio()
  load_save(tab, stranded())
  button = each("Hint", "Play for me")
  tab.click(button)
  wait(500ms)
  expect tab.is_disabled("Undo") == (button == "Hint")
  tab.reload()
  expect_clamps(tab, [111])
}

test "nothing is saved during a drag, or for clamps that end up where they were" {
  set_time_limit(2m)
  tab = open_studio()
  set_clamps(tab, [25, 100])
  saved = tab.stored(:local, "saves")
  point_to(tab, rim.place_of(25))
  tab.pointer_down()
  point_to(tab, rim.place_of(40))
  expect_clamps(tab, [40, 100])
  expect tab.stored(:local, "saves") == saved
  if each(true, false) {
    point_to(tab, rim.place_of(25))
    tab.pointer_up()
    tab.press("c")
  } else {
    tab.reload()
  }

  expect_clamps(tab, [25, 100])
  expect tab.stored(:local, "saves") == saved
}

test "C and X do nothing while a clamp is carried, and nor does C once both are set" {
  set_time_limit(2m)
  tab = open_studio()
  point_to(tab, resting_places[0])
  tab.pointer_down()
  point_to(tab, rim.place_of(30))
  expect caption(tab) == "Set the clamp on the rim, and a still line will run to it."
  for key in ["x", "c"] { tab.press(key) }
  tab.pointer_up()
  expect_clamps(tab, [30])
  point_to(tab, rim.place_of(90))
  tab.press("c")
  saved = tab.stored(:local, "saves")
  point_to(tab, rim.place_of(60))
  tab.press("c")
  expect_clamps(tab, [30, 90])
  expect saves_in(tab).games[0].clamps == [30, 90] and tab.stored(:local, "saves") == saved
}

test "a tab that follows another gets its clamps, but not a stroke that's under way" {
  set_time_limit(2m)
  (leader, follower) = (open_studio(), open_studio())
  set_clamps(leader, [25])
  expect_clamps(follower, [25])
  leader.key_down("space")
  wait(500ms)

  // This goes just where the follower's bow is.
  leader.press("c")
  expect_clamps(follower, [25, 6])
  expect lying(follower) == poured
  leader.key_up("space")
  wait(250ms)
  expect counts(follower) == counts(leader) and lying(leader) != poured
}

test "a save with no clamps, or with some that couldn't be set, opens without them" {
  set_time_limit(2m)
  tab = open_studio()
  stroke(tab, 6, 2s)
  saved = tab.stored(:local, "saves") else panic("nothing is saved")
  expect saved.contains(`,"clamps":[]`)
  for clamps in ["", "10,30,50", "30,31", "30,30", "119,0", "30,120", "-1"] {
    field = if clamps.is_empty() { "" } else { `,"clamps":` + "[{clamps}]" }
    tab.store(:local, "saves", saved.replace(`,"clamps":[]`, field))
    tab.reload()
    expect ledger(tab) == ["5,350", "650", "0"] and has_clamps(tab, "0 clamps")
    expect caption(tab).starts_with("Each stretch of the rim")
  }
}

test "Undo reaches the clamps that were handed over, whenever the architect is stopped" {
  set_time_limit(5m)
  (time, strokes) = each((500ms, 0), (1250ms, 1), (3250ms, 2))
  tab = open_small_studio()
  load_save(tab, stranded())
  tab.click("Play for me")
  wait(time)
  tab.click("Play for me")

  // Each of its strokes began with its own clamp.
  for _ in 0..strokes {
    tab.click("Undo")
    expect_clamps(tab, [111])
  }

  expect strokes_saved(tab) == 0
  tab.press("ctrl+z")
  expect_clamps(tab, [])
  expect tab.is_disabled("Undo")
}
