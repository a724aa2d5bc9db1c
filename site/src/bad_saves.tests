import json
import test_tabs { BrowserTab }
import ./helpers { caption, ledger, open_studio, saves_in, stroke }

with test_tabs

const unusable = "The save of Aubade couldn’t be used, so it starts afresh."
const unreadable = "Your saved cities couldn’t be read, so they start afresh."

fn speaks_of_a_save(tab: BrowserTab) -> Bool { caption(tab).contains("save") }

test "a save with a grain missing is reported, in its own city alone, until a stroke" {
  set_time_limit(3m)
  tab = open_studio()
  stroke(tab, 6, 2s)
  tab.click("Carillon")
  stroke(tab, 18, 1s)
  var stored = saves_in(tab)
  stored.games[0].loose.truncate(5349)
  tab.store(:local, "saves", json.encode(stored))
  tab.reload()
  expect ledger(tab) == ["6,998", "0", "2"] and not speaks_of_a_save(tab)
  tab.click("Cantilena")
  expect not speaks_of_a_save(tab)
  tab.click("Aubade")
  expect ledger(tab) == ["6,000", "0", "0"] and caption(tab) == unusable
  stroke(tab, 6, 250ms)
  expect not speaks_of_a_save(tab)
  tab.reload()
  expect not speaks_of_a_save(tab)
}

test "stored text that can't be read is reported" {
  tab = open_studio()
  expect not speaks_of_a_save(tab)
  tab.store(:local, "saves", `{"city": 7`)
  tab.reload()
  expect ledger(tab) == ["6,000", "0", "0"] and caption(tab) == unreadable
}
