import test_tabs { BrowserTab, css, wait }
import ./game/cities { Building }
import ./game/game { Game }
import ./game/saves { SavedGame }
import ./helpers {
  after_strokes, caption, counts, finish, ledger, load_save, open_studio, solution_of, stroke,
  toggle_hold,
}

with test_tabs

// Loads a city that's one stroke from its end, and makes that stroke.
fn finish_quickly(tab: BrowserTab, city: City) {
  var notches = solution_of(city)
  last = notches.pop() else panic("there's no solution")
  load_save(tab, SavedGame(after_strokes(city, notches, 60)))
  stroke(tab, last, 1s)
  wait(250ms)
}

test "the last building starts the flyover, and the plaque leads to the next city" {
  set_time_limit(2m)
  tab = open_studio()
  finish_quickly(tab, :aubade)
  expect tab.texts(css(".plaque p")) == ["Sung in 11 strokes, with {ledger(tab)[2]} grains spilled"]
  wait(7s)
  expect caption(tab).starts_with("The Rotunda")
  tab.click("Land")
  expect caption(tab) == "Aubade is finished."
  tab.click("Fly over")
  tab.click("On to Cantilena")
  wait(250ms)
  expect caption(tab).starts_with("Press and hold") and tab.count(css(".plaque")) == 0
  expect tab.texts(css(".cities button")) == ["Aubade ✓", "Cantilena", "Carillon"]
}

test "the camera stays put for someone who prefers less motion, and Undo reopens the city" {
  set_time_limit(2m)
  tab = open_studio()
  tab.set_reduced_motion(true)
  finish_quickly(tab, :aubade)
  expect tab.is_visible("Fly over")
  tab.click("Undo")
  expect tab.count(css(".plaque")) == 0 and counts(tab).count(words => words == "raised") == 3
}

fn order_shown(tab: BrowserTab) -> Text { tab.texts(css(".plaque li")).join(", ") }

test "releasing the last building starts the flyover, and the plaque has the order of building" {
  set_time_limit(3m)
  tab = open_studio()
  toggle_hold(tab, :observatory)
  finish(tab, :aubade)
  expect ledger(tab) == ["4,237", "1,620", "143"] and counts(tab)[2] == "712 of 440"
  expect tab.count(css(".tick")) == 0
  tab.click("Hint")
  wait(250ms)
  expect caption(tab) == "Every building that’s left is held. Release one to go on."
  toggle_hold(tab, :observatory)
  wait(250ms)
  expect ledger(tab) == ["3,797", "2,060", "143"] and tab.is_visible("Land")
  for _ in 0..2 {
    expect tab.texts(css(".plaque p")) == ["Sung in 11 strokes, with 143 grains spilled"]
    expect order_shown(tab) == "Rotunda, Colonnade, Harbour, Observatory"
    expect tab.is_visible("Aubade ✓")
    tab.reload()
  }
}

test "buildings released in one stroke finish the city when it ends, and in the plan's order" {
  set_time_limit(2m)
  heaps = List.filled(2000, (i16(0), i16(6800))) + List.filled(3140, (i16(0), i16(0)))
  tab = open_studio()
  load_save(tab, SavedGame {
    ..SavedGame(Game(:aubade)),
    raised: [:harbour, :observatory],
    loose: heaps,
    held: ["colonnade", "rotunda"],
  })

  tab.key_down("space")
  for building in [Building.rotunda, Building.colonnade] { toggle_hold(tab, building) }
  wait(250ms)
  expect tab.count(css(".tick")) == 0 and tab.count(css(".plaque")) == 0
  tab.key_up("space")
  expect order_shown(tab) == "Harbour, Observatory, Colonnade, Rotunda"
    and tab.is_visible("Aubade ✓")
}

test "the last city's plaque leads nowhere, and the architect has nothing left to do" {
  set_time_limit(3m)
  tab = open_studio()
  tab.click("Carillon")
  finish(tab, :carillon)
  expect tab.texts(css(".plaque p")) == ["Sung in 12 strokes, with 46 grains spilled"]
  expect order_shown(tab)
    == "Campanile, Gate, Theatre, Observatory, Harbour, Colonnade, Temple, Parliament"
  expect tab.count(css(".plaque button")) == 1 and not tab.has_text(css(".plaque"), "On to")
  expect tab.is_disabled("Hint") and tab.is_disabled("Play for me")
}
