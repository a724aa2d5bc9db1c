// Saving while the browser's storage is full, or nearly so, and afterward.
import json
import random
import test_tabs { BrowserTab, wait }
import ./game/cities { Building, City }
import ./game/opening
import ./game/saves { SavedGame, Saves }
import ./game/shelf { Shelf }
import ./helpers {
  after_one, after_two, caption, carillon_bowed, held, ledger, lying, open_small_studio,
  open_studio, poured, saves_in, stroke, toggle_hold,
}

with test_tabs

fn has_notice(tab: BrowserTab) -> Bool {
  tab.is_visible("Your changes couldn't be saved on this device.")
}

test "play goes on when the browser's storage is full" {
  tab = open_studio()
  tab.set_storage_full(true)
  stroke(tab, 6, 2s)
  tab.click("Carillon")
  tab.click("Aubade")
  expect ledger(tab) == ["5,350", "650", "0"]
}

// There's room again afterward.
fn fail_to_save_second_stroke(tab: BrowserTab) {
  stroke(tab, 6, 2s)
  tab.set_storage_full(true)
  stroke(tab, 40, 1s)
  expect has_notice(tab) and lying(tab) == after_two
  tab.set_storage_full(false)
}

test "a tab saves again once there's room, though another has saved another city meanwhile" {
  set_time_limit(3m)
  (first, second) = (open_studio(), open_studio())
  second.click("Carillon")
  fail_to_save_second_stroke(first)
  stroke(second, 30, 1s)
  stroke(first, 30, 1s)
  expect not has_notice(first)
  first.reload()
  expect lying(first) == carillon_bowed
  first.click("Aubade")
  expect lying(first) == "raised, 0, 0, 311"
  first.click("Undo")
  expect lying(first) == after_two
}

test "a tab whose save failed follows another that saves the same city" {
  set_time_limit(3m)
  (first, second) = (open_studio(), open_studio())
  fail_to_save_second_stroke(first)
  expect lying(second) == after_one
  second.click("Undo")
  wait(250ms)
  expect lying(first) == poured and lying(second) == poured and not has_notice(first)
  expect caption(first) == "This is the city as you left it in another tab."
  first.reload()
  expect lying(first) == poured
}

test "a change of city that couldn't be saved gets the notice, and is saved with the next change" {
  set_time_limit(2m)
  tab = open_studio()
  tab.set_storage_full(true)
  tab.click("Carillon")
  expect has_notice(tab)
  tab.set_storage_full(false)
  toggle_hold(tab, :gate)
  expect not has_notice(tab)
  tab.reload()
  expect tab.attribute("Carillon", "aria-pressed") == "true" and held(tab) == ["Gate"]
}

fn take_up_room(tab: BrowserTab, characters: Size) {
  tab.store(:local, "other", "x".repeat(characters))
}

test "a city whose step doesn't fit is saved without it, and keeps one again once there's room" {
  set_time_limit(3m)
  tab = open_studio()
  take_up_room(tab, 5_000_000)
  stroke(tab, 6, 2s)
  expect not has_notice(tab) and tab.is_enabled("Undo")
  tab.reload()
  expect lying(tab) == after_one and tab.is_disabled("Undo")
  take_up_room(tab, 0)
  stroke(tab, 40, 1s)
  tab.reload()
  tab.click("Undo")
  expect lying(tab) == after_one
}

test "a step that doesn't fit costs no other city its own" {
  set_time_limit(3m)
  tab = open_studio()
  stroke(tab, 6, 2s)
  take_up_room(tab, 4_700_000)
  tab.click("Carillon")
  stroke(tab, 30, 1s)
  tab.reload()
  expect lying(tab) == carillon_bowed and tab.is_disabled("Undo")
  for button in ["Aubade", "Undo"] { tab.click(button) }
  expect lying(tab) == poured
}

// In characters, less a few for the keys and for Stet's own entry.
const storage_size = 5 * 1024 * 1024 - 200

fn size_of(take games: List<SavedGame>) -> Size { json.encode(Saves { games }).size }

fn bare(saved: SavedGame) -> SavedGame { SavedGame { ..saved, step: none } }

// With `is_refused_at_first`, the first two cities' saves fail, whatever their size.
fn bow_each_city(tab: BrowserTab, is_refused_at_first: Bool) -> List<SavedGame> {
  for city in City.all {
    tab.set_storage_full(is_refused_at_first)
    tab.click(city.title)
    if city == :carillon { tab.set_storage_full(false) }
    stroke(tab, 40, 250ms)
  }

  if tab.stored(:local, "saves") is none { [] } else { saves_in(tab).games }
}

// A city takes about 75,000 characters, and its step about 320,000 more.
const rooms = [30_000, 100_000, 170_000, 260_000, 420_000, 650_000, 950_000, 1_400_000]

test "whatever room there is, nothing that would fit is left out, and only a city gets a notice" {
  set_time_limit(10m)
  is_refused_at_first = each(false, true)
  tab = open_small_studio()
  played = bow_each_city(tab, false)
  for room in rooms {
    tab.store(:local, "saves", none)
    take_up_room(tab, storage_size - room)
    tab.reload()
    stored = bow_each_city(tab, is_refused_at_first)
    for whole in played {
      others = stored.filter(saved => saved.city != whole.city)
      if stored.has(whole) { continue }
      expect size_of(others + [whole]) > room
      expect stored.has(bare(whole)) or size_of(others + [bare(whole)]) > room
    }

    // Saves that have waited are stored together, so none of their steps may crowd out a city.
    if is_refused_at_first and size_of(played.map(bare)) <= room { expect stored.size == 3 }
    expect has_notice(tab) == (stored.size < 3)
    for city in City.all {
      tab.click(city.title)
      expect tab.is_enabled("Undo")
    }
  }
}

// What should become of two tabs' work. Holds stand for any change, since they need no frames.
data Player { city: City = :aubade, unsaved: Map<City, List<Building>> = Map() }

data Model {
  players: List<Player>,
  saved: Map<City, List<Building>> = Map(),
  is_full: Bool = false,
}

fn Model.holds_of(self, player: Int) -> List<Building> {
  city = @players[player].city
  @players[player].unsaved.get(city) else @saved.get(city) else []
}

// All of a tab's work is saved if there's room, and the other tab gives up its own for it.
fn Model.save(edit self, player: Int) {
  if @is_full { return }
  for city, holds in copy @players[player].unsaved {
    @saved[city] = holds
    for edit either in @players { _ = either.unsaved.swap_remove(city) }
  }
}

fn Model.toggle(edit self, player: Int, building: Building) {
  (city, holds) = (@players[player].city, @holds_of(player))
  plan = city.sites().map(site => site.building)
  @players[player].unsaved[city] = plan.filter(other => holds.has(other) != (other == building))
  @save(player)
}

test "whenever the storage fills or clears, two tabs save all that there's room for, and agree" {
  set_time_limit(10m)
  var draws = random.new(each(1..=3))
  tabs = [open_small_studio(), open_small_studio()]
  var model = Model { players: [Player {}, Player {}] }
  for _ in 0..60 {
    player = draws.below(2)
    (tab, city) = (tabs[player], model.players[player].city)
    match draws.below(5) {
      0 => {
        model.is_full = not model.is_full
        tab.set_storage_full(model.is_full)
      }
      1 => {
        others = City.all.filter(other => other != city)
        model.players[player].city = others[draws.below(2)]
        model.save(player)
        tab.click(model.players[player].city.title)
      }
      else => {
        building = city.sites()[draws.below(4)].building
        model.toggle(player, building)
        toggle_hold(tab, building)
        expect has_notice(tab) == model.is_full
      }
    }

    for i, shown in tabs {
      expect held(shown) == model.holds_of(i).map(it => "{it.title}")
    }

    if model.saved.is_empty() { continue }
    stored = saves_in(tab)
    expect stored.games.size == model.saved.size
    for saved_city, holds in model.saved {
      expect opening.game_of(Shelf(stored), saved_city).held.sorted_by(it => Int(it))
        == holds.sorted_by(it => Int(it))
    }
  }
}
