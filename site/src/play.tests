import test_tabs { css, open_blank_tab, wait }
import ./helpers { counts, ledger, open_studio, start_stroke, stroke }

with test_tabs

test "each city keeps its own sand, even after a reload" {
  tab = open_studio()
  stroke(tab, 6, 2s)
  tab.click("Carillon")
  expect ledger(tab) == ["7,000", "0", "0"] and counts(tab).size == 8
  tab.reload()
  expect ledger(tab) == ["7,000", "0", "0"]
  tab.click("Aubade")
  expect ledger(tab) == ["5,350", "650", "0"] and counts(tab)[0] == "raised"
}

test "a save that can't be read gives a fresh plate" {
  tab = open_blank_tab()
  tab.store(:local, "saves", `{"city": 7`)
  tab.visit("/")
  expect ledger(tab) == ["6,000", "0", "0"]
}

test "play goes on when the browser's storage is full" {
  tab = open_studio()
  tab.set_storage_full(true)
  stroke(tab, 6, 2s)
  tab.click("Carillon")
  tab.click("Aubade")
  expect ledger(tab) == ["5,350", "650", "0"]
}
