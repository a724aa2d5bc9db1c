// Steps and questions that the page's tests share.
import json
import test_tabs { BrowserTab, TestColor, css, open_tab, wait }
import ./game/cities { Building, City }
import ./game/game { Game }
import ./game/saves { SavedGame, Saves }
import ./game/shelf { Shelf }
import ./geometry { Point, Point3, lifted, point }
import ./plate/rim { Notch }
import ./scene/camera { Camera }

pub fn plate() -> Text { css("#plate") }

// At four frames a second, the tests are quick and each frame is exactly 15 ticks.
pub fn open_studio() -> BrowserTab {
  tab = open_tab("/")
  tab.set_frame_rate(4)
  wait(500ms)
  tab
}

pub fn load_save(tab: BrowserTab, saved: SavedGame) {
  tab.store(:local, "saves", json.encode(Saves { city: saved.city, games: [saved] }))
  tab.reload()
}

pub fn saves_in(tab: BrowserTab) -> Saves {
  json.decode<Saves>(tab.stored(:local, "saves") else panic("nothing is saved"))
}

pub fn shelf_with(take saved: SavedGame) -> Shelf { Shelf(Saves { games: [saved] }) }

pub fn shelf_from(text: Str) -> Shelf { Shelf(json.decode<Saves>(text)) }

pub fn strokes_saved(tab: BrowserTab) -> Int { saves_in(tab).games[0].strokes }

// Only the harbour is left, and all the sand is on the far side of the rotunda. The architect's
// answer to this needs a clamp at notch 111.
pub fn stranded() -> SavedGame {
  SavedGame {
    ..SavedGame(Game(:aubade)),
    raised: [:colonnade, :rotunda, :observatory],
    loose: List.filled(4360, (i16(-4000), i16(3000))),
  }
}

pub fn finished(city: City) -> SavedGame {
  var saved = SavedGame(Game(city))
  saved.raised = city.sites().map(site => site.building)
  saved.loose.truncate(city.sand - saved.raised.sum(building => building.grains))
  saved
}

pub fn pixel_of(tab: BrowserTab, at: Point3) -> Point {
  box = tab.bounding_box(plate())
  Camera(camera.seated, point(box.width, box.height)).pixel_of(at)
}

pub fn point_to(tab: BrowserTab, at: Point) {
  pixel = pixel_of(tab, lifted(at, 0.0))
  tab.point_at(plate(), pixel.x, pixel.y)
}

pub fn start_stroke(tab: BrowserTab, notch: Notch) {
  point_to(tab, rim.place_of(notch))
  tab.pointer_down()
}

pub fn stroke(tab: BrowserTab, notch: Notch, time: Duration) {
  start_stroke(tab, notch)
  wait(time)
  tab.pointer_up()
}

// On a fresh Aubade, these leave the counts below.
pub fn bow_two_strokes(tab: BrowserTab) {
  stroke(tab, 6, 2s)
  stroke(tab, 40, 1s)
}

pub const poured = "156, 187, 118, 134"
pub const after_one = "raised, 0, 110, 0"
pub const after_two = "raised, 0, 212, 297"

pub fn drag(tab: BrowserTab, from: Point, to: Point) {
  point_to(tab, from)
  tab.pointer_down()
  point_to(tab, to)
  tab.pointer_up()
}

pub fn has_clamps(tab: BrowserTab, words: Str) -> Bool {
  tab.name_of(plate()).ends_with(" {words} set")
}

// The color of whatever stands or lies at a point. Bare ground is transparent.
pub fn color_at(tab: BrowserTab, at: Point3) -> TestColor {
  pixel = pixel_of(tab, at)
  tab.color_at(plate(), pixel.x, pixel.y)
}

pub fn is_clamp_drawn(tab: BrowserTab, notch: Notch) -> Bool {
  screw = color_at(tab, lifted(rim.place_of(notch), 0.13))
  screw.r > screw.b + 60
}

// The grains that are loose, built in and spilled.
pub fn ledger(tab: BrowserTab) -> List<Text> { tab.texts(css(".ledger dd")) }

pub fn counts(tab: BrowserTab) -> List<Text> { tab.texts(css(".count")) }

// A second's bowing at each of these notches finishes the city.
pub table solution_of(city: City) -> List<Notch> {
  :aubade    => [62, 42, 30, 10, 22, 26, 2, 102, 58, 106, 22]
  :cantilena => [10, 18, 10, 26, 34, 106, 82, 46, 22, 74]
  :carillon  => [30, 2, 54, 2, 14, 34, 50, 10, 18, 70, 22, 46]
}

pub fn finish(tab: BrowserTab, city: City) {
  for notch in solution_of(city) { stroke(tab, notch, 1s) }
}

// The name of every button that the page shows, in the page's order.
pub fn buttons(tab: BrowserTab) -> List<Text> {
  tab.screen().split('[').list()[1..].map(control => "{control.cut(']').0.cut(',').0}")
}

pub fn caption(tab: BrowserTab) -> Text { tab.texts(css(".caption")).join("") }

pub fn hold_button(building: Building) -> Text { "Hold the {building.title}" }

pub fn toggle_hold(tab: BrowserTab, building: Building) { tab.click(hold_button(building)) }

pub fn held(tab: BrowserTab) -> List<Text> {
  tab.texts(css("li:has(.hold[aria-pressed=true]) .name"))
}

// The counts, without what each building needs.
pub fn lying(tab: BrowserTab) -> Text { counts(tab).map(words => words.cut(' ').0).join(", ") }

pub fn toggle_try(tab: BrowserTab, building: Building) { tab.click("Try the {building.title}") }
