// A city that has too little sand left to be finished.
import test_tabs { css, wait }
import ./game/game { Game }
import ./game/saves { SavedGame }
import ./helpers { at_the_brink, caption, ledger, load_save, open_studio, start_stroke }

with test_tabs

test "the page says so as soon as there's too little sand left" {
  tab = open_studio()
  load_save(tab, at_the_brink(0))
  expect tab.texts(css(".spare")) == ["0 to spare"] and not caption(tab).starts_with("Too much")
  start_stroke(tab, 18)
  wait(500ms)
  expect caption(tab) == "Too much sand has spilled to finish this city. Lift the bow."
  tab.pointer_up()
  loose = ledger(tab)[0].replace(",", "").to_int() else panic("it isn't a number")
  expect tab.texts(css(".spare")) == ["{(2060 - loose).with_commas()} too few to finish"]
  expect caption(tab) == "Too much sand has spilled to finish this city. Undo, or start again."
  tab.click("Undo")
  expect tab.texts(css(".spare")) == ["0 to spare"]
}

test "a lost city doesn't offer an Undo that has been forgotten" {
  lost = SavedGame {
    ..SavedGame(Game(:aubade)),
    loose: [],
    spilled: List.filled(6000, (i16(0), i16(10010))),
    ticks: 60,
  }

  tab = open_studio()
  load_save(tab, lost)
  expect tab.is_disabled("Undo") and tab.is_enabled("Start again")
  expect caption(tab) == "Too much sand has spilled to finish this city. Start again."
}
