import test_tabs { wait }
import ./helpers { counts, ledger, open_studio, start_stroke, stroke }

with test_tabs

test "each city keeps its own sand, even after a reload" {
  tab = open_studio()
  stroke(tab, 6, 2s)
  tab.click("Carillon")
  expect ledger(tab) == ["7,000", "0", "0"] and counts(tab).size == 8
  tab.reload()
  expect ledger(tab) == ["7,000", "0", "0"]
  tab.click("Aubade")
  expect ledger(tab) == ["5,350", "650", "0"] and counts(tab)[0] == "raised"
}

test "a reload in the middle of a stroke keeps that stroke" {
  set_time_limit(2m)
  tab = open_studio()
  start_stroke(tab, 6)
  wait(2s)
  tab.reload()
  expect ledger(tab) == ["5,350", "650", "0"]
}
