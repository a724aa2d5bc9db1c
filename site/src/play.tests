import json
import test_tabs { css, open_blank_tab, wait }
import ./helpers { caption, counts, ledger, open_studio, start_stroke, stroke }

with test_tabs

test "each city keeps its own sand, even after a reload" {
  tab = open_studio()
  stroke(tab, 6, 2s)
  tab.click("Carillon")
  expect ledger(tab) == ["7,000", "0", "0"] and counts(tab).size == 8
  tab.reload()
  expect ledger(tab) == ["7,000", "0", "0"]
  tab.click("Aubade")
  expect ledger(tab) == ["5,350", "650", "0"] and counts(tab)[0] == "raised"
}

test "a save that can't be read gives a fresh plate" {
  tab = open_blank_tab()
  tab.store(:local, "saves", `{"city": 7`)
  tab.visit("/")
  expect ledger(tab) == ["6,000", "0", "0"]
}

test "play goes on when the browser's storage is full" {
  tab = open_studio()
  tab.set_storage_full(true)
  stroke(tab, 6, 2s)
  tab.click("Carillon")
  tab.click("Aubade")
  expect ledger(tab) == ["5,350", "650", "0"]
}

test "Undo takes back a stroke and the building that it raised, for good" {
  tab = open_studio()
  poured = counts(tab)
  stroke(tab, 6, 2s)
  expect caption(tab) == "You’ve raised the Colonnade. The weight bends every figure."
  tab.click("Undo")
  expect counts(tab) == poured and tab.is_disabled("Undo")
  expect caption(tab).starts_with("Press and hold")
  tab.reload()
  expect ledger(tab) == ["6,000", "0", "0"]
}

test "a click that's too quick to move the sand isn't a stroke" {
  tab = open_studio()
  stroke(tab, 6, 0s)
  expect tab.is_disabled("Undo") and caption(tab).starts_with("Press and hold")
}

test "starting again can be undone, but Undo doesn't reach into another city" {
  tab = open_studio()
  stroke(tab, 6, 2s)
  tab.click("Start again")
  expect ledger(tab) == ["6,000", "0", "0"]
  tab.click("Undo")
  expect ledger(tab) == ["5,350", "650", "0"]
  tab.click("Cantilena")
  expect tab.is_disabled("Undo")
}

test "the page says so as soon as there's too little sand left" {
  // Aubade needs 2,060 grains. Just that many are left, and they're all at the brink.
  brink = SavedGame {
    ..SavedGame(Game(:aubade)),
    loose: List.filled(2060, (i16(9999), i16(0))),
    spilled: List.filled(3940, (i16(0), i16(10010))),
  }

  tab = open_studio()
  tab.store(:local, "saves", json.encode(Saves { games: [brink] }))
  tab.reload()
  expect tab.texts(css(".spare")) == ["0 to spare"] and not caption(tab).starts_with("Too much")
  stroke(tab, 18, 500ms)
  loose = ledger(tab)[0].replace(",", "").to_int() else panic("it isn't a number")
  expect tab.texts(css(".spare")) == ["{(2060 - loose).with_commas()} too few to finish"]
  expect caption(tab).starts_with("Too much sand has spilled")
  tab.click("Undo")
  expect tab.texts(css(".spare")) == ["0 to spare"]
}
