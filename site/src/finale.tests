import test_tabs { BrowserTab, css, wait }
import ./game/game { Game }
import ./game/saves { SavedGame }
import ./helpers { caption, counts, ledger, load_save, open_studio, solution_of, stroke }

with test_tabs

// Loads a city that's one stroke from its end, and makes that stroke.
fn finish_quickly(tab: BrowserTab, city: City) {
  var game = Game(city), notches = solution_of(city)
  last = notches.pop() else panic("there's no solution")
  for notch in notches {
    game.shake(game.figure(notch, []), 60)
    game.settle()
  }

  load_save(tab, SavedGame(game))
  stroke(tab, last, 1s)
  wait(250ms)
}

test "the last building starts the flyover, and the plaque leads to the next city" {
  set_time_limit(2m)
  tab = open_studio()
  finish_quickly(tab, :aubade)
  expect tab.texts(css(".plaque p")) == ["Sung in 11 strokes, with {ledger(tab)[2]} grains spilled"]
  wait(7s)
  expect caption(tab).starts_with("The Rotunda")
  tab.click("Land")
  expect caption(tab) == "Aubade is finished."
  tab.click("Fly over")
  tab.click("On to Cantilena")
  wait(250ms)
  expect caption(tab).starts_with("Press and hold") and tab.count(css(".plaque")) == 0
  expect tab.texts(css(".cities button")) == ["Aubade ✓", "Cantilena", "Carillon"]
}

test "the camera stays put for someone who prefers less motion, and Undo reopens the city" {
  set_time_limit(2m)
  tab = open_studio()
  tab.set_reduced_motion(true)
  finish_quickly(tab, :aubade)
  expect tab.is_visible("Fly over")
  tab.click("Undo")
  expect tab.count(css(".plaque")) == 0 and counts(tab).count(words => words == "raised") == 3
}
