import json
import test_tabs { BrowserTab, open_blank_tab, wait }
import ./game/cities { City }
import ./game/game { Game }
import ./game/saves { SavedGame, Saves }
import ./helpers {
  caption, drag, held, ledger, open_small_studio, open_studio, saves_in, stroke, toggle_hold,
  toggle_try,
}
import ./plate/rim
import ./scene/clamps { resting_places }

with test_tabs

const unusable = "The save of Aubade couldn’t be used, so it starts afresh."
const unreadable = "Your saved cities couldn’t be read, so they start afresh."

fn speaks_of_a_save(tab: BrowserTab) -> Bool { caption(tab).contains("save") }

test "a save with a grain missing is reported, in its own city alone, until a stroke" {
  set_time_limit(3m)
  tab = open_studio()
  stroke(tab, 6, 2s)
  tab.click("Carillon")
  stroke(tab, 18, 1s)
  var stored = saves_in(tab)
  stored.games[0].loose.truncate(5349)
  tab.store(:local, "saves", json.encode(stored))
  tab.reload()
  expect ledger(tab) == ["6,998", "0", "2"] and not speaks_of_a_save(tab)
  tab.click("Cantilena")
  expect not speaks_of_a_save(tab)
  tab.click("Aubade")
  expect ledger(tab) == ["6,000", "0", "0"] and caption(tab) == unusable
  expect stored.games[0].step is not none and tab.is_disabled("Undo")
  stroke(tab, 6, 250ms)
  expect not speaks_of_a_save(tab)
  tab.reload()
  expect not speaks_of_a_save(tab)
}

test "a save that can't be read gives a fresh plate" {
  tab = open_blank_tab()
  tab.store(:local, "saves", `{"city": 7`)
  tab.visit("/")
  expect ledger(tab) == ["6,000", "0", "0"]
}

test "stored text that can't be read is reported" {
  tab = open_studio()
  expect not speaks_of_a_save(tab)
  tab.store(:local, "saves", `{"city": 7`)
  tab.reload()
  expect ledger(tab) == ["6,000", "0", "0"] and caption(tab) == unreadable
}

test "the report of unreadable text outlasts a trial, but not a hold" {
  set_time_limit(2m)
  tab = open_studio()
  tab.store(:local, "saves", `{"city": 7`)
  tab.reload()
  expect caption(tab) == unreadable
  toggle_try(tab, :harbour)
  expect caption(tab) == unreadable
  toggle_hold(tab, :harbour)
  expect caption(tab).starts_with("Press and hold")
  tab.reload()
  expect caption(tab).starts_with("Press and hold") and held(tab) == ["Harbour"]
}

fn grain_short(city: City) -> SavedGame {
  var saved = SavedGame { ..SavedGame(Game(city)), revision: 1 }
  saved.loose.truncate(city.sand - 1)
  saved
}

type Arrival = reload | change_of_city | other_tab

test "however the page comes to a city whose save can't be used, it says so by name" {
  set_time_limit(3m)
  (city, arrival) = (each(City.all), each(Arrival.all))
  tab = open_studio()
  shown = if arrival == :change_of_city { city.next() else City.aubade } else { city }
  tab.click(shown.title)
  text = json.encode(Saves { city: shown, games: [grain_short(city)] })
  tab.store(:local, "saves", text, is_heard: arrival != :reload)
  match arrival {
    :reload => tab.reload()
    :change_of_city => tab.click(city.title)
    :other_tab => {}
  }

  expect caption(tab) == "The save of {city.title} couldn’t be used, so it starts afresh."
}

type Reply = bow | drag_clamp | key_clamp | hint | play_for_me

test "the words stay until the player bows, moves a clamp or asks, and then go for good" {
  set_time_limit(10m)
  (words, reply) = (each(unusable, unreadable), each(Reply.all))
  text = json.encode(Saves { games: [grain_short(:aubade)] })
  tab = open_small_studio()
  tab.store(:local, "saves", if words == unusable { text } else { text.first_bytes(40) })
  tab.reload()
  for key in ["right", "x", "ctrl+z", "v", "v"] { tab.press(key) }
  for button in ["How to play", "Close", "Carillon"] { tab.click(button) }
  expect speaks_of_a_save(tab) == (words == unreadable)
  tab.click("Aubade")
  expect caption(tab) == words
  tab.reload()
  expect caption(tab) == words
  match reply {
    :bow => stroke(tab, 6, 500ms)
    :drag_clamp => drag(tab, resting_places[0], rim.place_of(30))
    :key_clamp => tab.press("c")
    :hint => tab.click("Hint")
    :play_for_me => for _ in 0..2 { tab.click("Play for me") }
  }

  expect not speaks_of_a_save(tab)
  tab.reload()
  expect not speaks_of_a_save(tab)
  tab.click("Carillon")
  expect not speaks_of_a_save(tab)
}
