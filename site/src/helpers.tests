// The games, saves, steps and questions that the tests share.
import json
import test_tabs { BrowserTab, TestColor, css, open_tab, wait }
import ./game/cities { Building, City }
import ./game/game { Game }
import ./game/saves { SavedGame, Saves }
import ./game/shelf { Shelf }
import ./geometry { Point, Point3, lifted, point }
import ./plate/rim { Notch }
import ./scene/camera { Camera }

pub fn plate() -> Text { css("#plate") }

// At four frames a second, the tests are quick and each frame is exactly 15 ticks.
pub fn open_studio() -> BrowserTab {
  tab = open_tab("/")
  tab.set_frame_rate(4)
  wait(500ms)
  tab
}

// Drawing takes much of a page test's time, so the long ones use a small window. The upright one
// has the smaller table, and the landscape one has the desktop's layout.
pub table SmallWindow | width: Int | height: Int {
  landscape           | 700        | 500
  upright             | 360        | 640
}

pub fn shrink(tab: BrowserTab, window: SmallWindow) { tab.resize(window.width, window.height) }

pub fn open_small_studio(window: SmallWindow = :landscape) -> BrowserTab {
  tab = open_studio()
  shrink(tab, window)
  tab
}

pub fn load_save(tab: BrowserTab, saved: SavedGame) {
  tab.store(:local, "saves", json.encode(Saves { city: saved.city, games: [saved] }))
  tab.reload()
}

pub fn saves_in(tab: BrowserTab) -> Saves {
  json.decode<Saves>(tab.stored(:local, "saves") else panic("nothing is saved"))
}

pub fn shelf_with(take saved: SavedGame) -> Shelf { Shelf(Saves { games: [saved] }) }

pub fn shelf_from(text: Str) -> Shelf { Shelf(json.decode<Saves>(text)) }

// In all the cities together.
pub fn strokes_saved(tab: BrowserTab) -> Int {
  games = saves_in(tab).games
  if games.is_empty() { panic("no city is saved") }
  games.sum(game => Int(game.strokes))
}

// A whole stroke by the rules alone, with no page. Returns the buildings that it raises.
pub fn play_stroke(
  edit game: Game,
  notch: Notch,
  ticks: Size,
  clamps: [Notch] = [],
) -> ignorable List<Building> {
  game.shake(game.figure(notch, clamps), ticks)
  game.settle()
}

pub fn after_strokes(city: City, notches: [Notch], ticks: Size) -> Game {
  var game = Game(city)
  for notch in notches { play_stroke(edit game, notch, ticks) }
  game
}

// Some of Aubade's sand has spilled, and its Colonnade stands.
pub fn played() -> Game { after_strokes(:aubade, [90, 6], 120) }

// Aubade needs 2,060 grains. Just `spare` more are left, and they're all at the brink.
pub fn at_the_brink(spare: Size) -> SavedGame {
  SavedGame {
    ..SavedGame(Game(:aubade)),
    loose: List.filled(2060 + spare, (i16(9999), i16(0))),
    spilled: List.filled(3940 - spare, (i16(0), i16(10010))),
  }
}

// Only the harbour is left, and all the sand is on the far side of the rotunda. The architect's
// answer to this needs a clamp at notch 111.
pub fn stranded() -> SavedGame {
  SavedGame {
    ..SavedGame(Game(:aubade)),
    raised: [:colonnade, :rotunda, :observatory],
    loose: List.filled(4360, (i16(-4000), i16(3000))),
  }
}

pub fn finished(city: City) -> SavedGame {
  var saved = SavedGame(Game(city))
  saved.raised = city.sites().map(site => site.building)
  saved.loose.truncate(city.sand - saved.raised.sum(building => building.grains))
  saved
}

pub fn pixel_of(tab: BrowserTab, at: Point3) -> Point {
  box = tab.bounding_box(plate())
  Camera(camera.seated, point(box.width, box.height)).pixel_of(at)
}

pub fn point_to(tab: BrowserTab, at: Point) {
  pixel = pixel_of(tab, lifted(at, 0.0))
  tab.point_at(plate(), pixel.x, pixel.y)
}

pub fn start_stroke(tab: BrowserTab, notch: Notch) {
  point_to(tab, rim.place_of(notch))
  tab.pointer_down()
}

pub fn stroke(tab: BrowserTab, notch: Notch, time: Duration) {
  start_stroke(tab, notch)
  wait(time)
  tab.pointer_up()
}

// This leaves the focus where it is, so Space may press a button instead of bowing.
pub fn space_for(tab: BrowserTab, time: Duration) {
  tab.key_down("space")
  wait(time)
  tab.key_up("space")
}

// On a fresh Aubade, these leave the counts below.
pub fn bow_two_strokes(tab: BrowserTab) {
  stroke(tab, 6, 2s)
  stroke(tab, 40, 1s)
}

pub const poured = "156, 187, 118, 134"
pub const after_one = "raised, 0, 110, 0"
pub const after_two = "raised, 0, 212, 297"

// On a fresh Carillon, a second at notch 30 leaves these.
pub const carillon_bowed = "411, 149, 245, 6, 143, 79, 231, 389"

pub fn drag(tab: BrowserTab, from: Point, to: Point) {
  point_to(tab, from)
  tab.pointer_down()
  point_to(tab, to)
  tab.pointer_up()
}

pub fn has_clamps(tab: BrowserTab, words: Str) -> Bool {
  tab.name_of(plate()).ends_with(" {words} set")
}

// The color of whatever stands or lies at a point. Bare ground is transparent.
pub fn color_at(tab: BrowserTab, at: Point3) -> TestColor {
  pixel = pixel_of(tab, at)
  tab.color_at(plate(), pixel.x, pixel.y)
}

pub fn is_clamp_drawn(tab: BrowserTab, notch: Notch) -> Bool {
  screw = color_at(tab, lifted(rim.place_of(notch), 0.13))
  screw.r > screw.b + 60
}

// The grains that are loose, built in and spilled.
pub fn ledger(tab: BrowserTab) -> List<Text> { tab.texts(css(".ledger dd")) }

pub fn counts(tab: BrowserTab) -> List<Text> { tab.texts(css(".count")) }

// What `counts` should give for this game.
pub fn counts_of(game: Game) -> List<Text> {
  game.progress().map(plot => {
    if plot.is_raised { "raised" } else { "{plot.lying} of {plot.site.building.grains}" }
  })
}

// A second's bowing at each of these notches finishes the city.
pub table solution_of(city: City) -> List<Notch> {
  :aubade    => [62, 42, 30, 10, 22, 26, 2, 102, 58, 106, 22]
  :cantilena => [10, 18, 10, 26, 34, 106, 82, 46, 22, 74]
  :carillon  => [30, 2, 54, 2, 14, 34, 50, 10, 18, 70, 22, 46]
}

pub fn finish(tab: BrowserTab, city: City) {
  for notch in solution_of(city) { stroke(tab, notch, 1s) }
}

// The name of every button that the page shows, in the page's order.
pub fn buttons(tab: BrowserTab) -> List<Text> {
  tab.screen().split('[').list()[1..].map(control => "{control.cut(']').0.cut(',').0}")
}

pub fn caption(tab: BrowserTab) -> Text { tab.texts(css(".caption")).join("") }

pub fn hold_button(building: Building) -> Text { "Hold the {building.title}" }

pub fn toggle_hold(tab: BrowserTab, building: Building) { tab.click(hold_button(building)) }

pub fn held(tab: BrowserTab) -> List<Text> {
  tab.texts(css("li:has(.hold[aria-pressed=true]) .name"))
}

// The counts, without what each building needs.
pub fn lying(tab: BrowserTab) -> Text { counts(tab).map(words => words.cut(' ').0).join(", ") }

pub fn toggle_try(tab: BrowserTab, building: Building) { tab.click("Try the {building.title}") }
