import test_tabs { BrowserTab, TestColor, css, wait }
import ./game/cities { Site }
import ./game/game { Game }
import ./game/saves { SavedGame }
import ./geometry { lifted, point }
import ./helpers {
  color_at, load_save, open_studio, pixel_of, plate, point_to, stroke, toggle_hold, toggle_try,
}
import ./plate/vibration { Weight }

with test_tabs

const colonnade = Load { weights: [Weight { at: point(0.0, 0.68), mass: 0.01625 }] }

fn is_blue(color: TestColor) -> Bool { color.a > 40 and color.b > color.r + 40 }

// Some points along a figure's lines, in a part of the plate that nothing stands in front of.
fn samples_of(figure: Figure) -> List<Point> {
  places = figure.still_lines().map(line => line.to).filter(at => at.y < -0.45 and at.x < 0.3)
  List.filled_by(10, i => places[i * places.size / 10])
}

test "the blue lines are those of the plate under its present load" {
  set_time_limit(2m)
  tab = open_studio()
  stroke(tab, 6, 2s)
  point_to(tab, rim.place_of(42))
  wait(500ms)
  (loaded, bare) = (samples_of(Figure(42, colonnade)), samples_of(Figure(42, Load {})))
  expect loaded.count(at => is_blue(color_at(tab, lifted(at, 0.0)))) >= 9
  expect bare.count(at => is_blue(color_at(tab, lifted(at, 0.0)))) <= 2
}

// Whether the Halo's medallion has a line about two thirds of the way to its north edge. The line
// is only a pixel wide, so this looks at several.
fn dial_shows_ring(tab: BrowserTab) -> Bool {
  [0.6, 0.63, 0.66, 0.69, 0.72, 0.75].any(share => {
    pixel = pixel_of(tab, lifted(point(0.0, -1.185 + 0.108 * share), desk.height))
    tab.color_at(css("#ground"), pixel.x, pixel.y).r > 100
  })
}

test "the dial's figures follow the clamps" {
  tab = open_studio()
  expect dial_shows_ring(tab)
  for key in ["up", "up", "c"] { tab.press(key) }
  wait(250ms)
  expect not dial_shows_ring(tab)
  tab.press("x")
  wait(250ms)
  expect dial_shows_ring(tab)
}

// Some points on one figure's lines that are well clear of the other's.
fn places_only_on(figure: Figure, other: Figure) -> List<Point> {
  avoided = other.still_lines()
  places = figure.still_lines().map(line => line.to).filter(at => {
    at.length() < 0.9 and avoided.all(line => (line.to - at).length() > 0.1)
  })

  List.filled_by(10, i => places[i * places.size / 10])
}

fn is_on_medallion(tab: BrowserTab, note: Note, at: Point) -> Bool {
  pixel = pixel_of(tab, lifted(rim.place_of(note.middle()) * 1.185 + at * 0.108, desk.height))
  tab.color_at(css("#ground"), pixel.x, pixel.y).r > 90
}

test "the dial's figures follow the buildings' weights" {
  set_time_limit(2m)
  note = Note.compass
  (loaded, bare) = (Figure(note.middle(), colonnade), Figure(note.middle(), Load {}))
  (bent, straight) = (places_only_on(loaded, bare), places_only_on(bare, loaded))
  tab = open_studio()
  stroke(tab, 6, 2s)
  wait(250ms)
  expect bent.count(at => is_on_medallion(tab, note, at)) == 10
  expect straight.count(at => is_on_medallion(tab, note, at)) == 0
  tab.click("Undo")
  wait(250ms)
  expect bent.count(at => is_on_medallion(tab, note, at)) == 0
  expect straight.count(at => is_on_medallion(tab, note, at)) == 10
}

test "a second clamp changes both the blue lines and the dial" {
  set_time_limit(2m)
  note = Note.compass
  tab = open_studio()
  for notch in [55, 80] {
    point_to(tab, rim.place_of(notch))
    tab.press("c")
  }

  point_to(tab, rim.place_of(note.middle()))
  wait(250ms)
  both = Figure(note.middle(), Load { clamps: [55, 80] })
  expect samples_of(both).count(at => is_blue(color_at(tab, lifted(at, 0.0)))) >= 9
  for notch in [55, 80] {
    one = Figure(note.middle(), Load { clamps: [notch] })
    expect not places_only_on(one, both).any(at => is_blue(color_at(tab, lifted(at, 0.0))))
    expect not places_only_on(one, both).any(at => is_on_medallion(tab, note, at))
    expect places_only_on(both, one).all(at => is_on_medallion(tab, note, at))
  }
}

test "a clamp in the middle of a stretch leaves the dial showing the figure from beside it" {
  set_time_limit(2m)
  tab = open_studio()
  tab.press("c")
  wait(250ms)
  beside = Figure(9, Load { clamps: [6] })
  expect places_only_on(beside, Figure(6, Load {})).all(at => is_on_medallion(tab, :halo, at))
}

fn is_pencilled(tab: BrowserTab, site: Site) -> Bool {
  outline = site.footprint.outline()
  List.filled_by(5, i => outline[i * outline.size / 5]).all(at => {
    pixel = pixel_of(tab, lifted(at, 0.0))
    tab.color_at(css("#ground"), pixel.x, pixel.y).g > 120
  })
}

test "each footprint of the city on the table is pencilled where it counts sand" {
  set_time_limit(2m)
  tab = open_studio()
  expect City.aubade.sites().all(site => is_pencilled(tab, site))
  tab.click("Carillon")
  wait(250ms)
  expect City.carillon.sites().all(site => is_pencilled(tab, site))
  expect not is_pencilled(tab, City.aubade.sites()[0])
}

fn is_sandy(color: TestColor) -> Bool { color.a > 200 and color.r > color.b + 40 }

test "spilled sand is drawn on the table beside where it fell, and loose sand where it lies" {
  saved = SavedGame {
    ..SavedGame(Game(:aubade)),
    loose: List.filled(3000, (i16(-3000), i16(3000))),
    spilled: List.filled(3000, (i16(10010), i16(0))),
  }

  (heap, brink) = (lifted(point(-0.3, 0.3), 0.0), lifted(point(1.001, 0.0), 0.0))
  (east, west) = (lifted(point(1.12, 0.0), desk.height), lifted(point(-1.12, 0.0), desk.height))
  tab = open_studio()
  expect not is_sandy(color_at(tab, east))
  load_save(tab, saved)
  wait(250ms)
  expect is_sandy(color_at(tab, east)) and is_sandy(color_at(tab, heap))
  expect not is_sandy(color_at(tab, west)) and not is_sandy(color_at(tab, brink))
}

test "a building that's undone leaves the picture" {
  set_time_limit(2m)
  tab = open_studio()
  dome = lifted(point(0.0, 0.68), 0.165)
  unbuilt = color_at(tab, dome)
  stroke(tab, 6, 2s)
  wait(2s)
  expect color_at(tab, dome).b > 210 and unbuilt.b < 210
  tab.click("Undo")
  wait(250ms)
  expect color_at(tab, dome) == unbuilt
}

fn is_pink(color: TestColor) -> Bool {
  color.a > 40 and color.r > color.g + 30 and color.b > color.g + 20
}

// Every end of one figure's pieces that's clear of the other's, in a part of Aubade that no
// footprint, tag or model covers.
fn open_places(figure: Figure, other: Figure) -> List<Point> {
  avoided = other.still_lines()
  ends = figure.still_lines().map(line => line.to)
  places = ends.filter(at => avoided.all(line => (line.to - at).length() > 0.04))
  places.filter(at => at.y < -0.45 and -0.25 < at.x < 0.3 and at.length() < 0.95)
}

fn share_of(tab: BrowserTab, places: [Point], is_wanted: fn(TestColor) -> Bool) -> F64 {
  F64(places.count(at => is_wanted(color_at(tab, lifted(at, 0.0))))) / F64(places.size)
}

test "the dashed lines lie where the blue ones do once the tried building has risen" {
  set_time_limit(3m)
  (later, now) = (Figure(40, colonnade), Figure(40, Load {}))
  (loaded, bare) = (open_places(later, now), open_places(now, later))
  tab = open_studio()
  toggle_try(tab, :colonnade)
  point_to(tab, rim.place_of(40))
  wait(250ms)

  // Some of the places fall between two dashes.
  expect 0.4 < share_of(tab, loaded, is_pink) < 0.95 and share_of(tab, bare, is_pink) == 0.0
  expect share_of(tab, bare, is_blue) > 0.8 and share_of(tab, loaded, is_blue) == 0.0
  stroke(tab, 6, 2s)
  point_to(tab, rim.place_of(40))
  wait(500ms)
  expect share_of(tab, loaded, is_blue) > 0.8 and share_of(tab, loaded, is_pink) == 0.0
}

// All the sand is in one heap, out of the way.
fn open_swept() -> BrowserTab {
  tab = open_studio()
  load_save(tab, SavedGame {
    ..SavedGame(Game(:aubade)),
    loose: List.filled(6000, (i16(-3000), i16(3000))),
  })

  wait(250ms)
  tab
}

test "a tried footprint is tinted, and one that comes in reach is lit" {
  set_time_limit(2m)
  [_, rotunda, observatory, harbour] = City.aubade.sites()
      .map(site => lifted(site.footprint.center, 0.0))
    else panic("the plan has changed")
  tab = open_swept()
  toggle_try(tab, :observatory)
  point_to(tab, rim.place_of(19))
  wait(250ms)
  lit = color_at(tab, harbour)
  expect is_pink(color_at(tab, observatory))
    and color_at(tab, rotunda + lifted(point(0.1, 0.1), 0.0)).a == 0
  expect lit.a > 40 and min(lit.r, min(lit.g, lit.b)) > 240
  point_to(tab, rim.place_of(20))
  wait(250ms)
  expect color_at(tab, harbour).a == 0
}

// A test can't read a canvas's words, but a longer tag covers more of the plate.
test "a held building's tag has room for another word" {
  set_time_limit(2m)
  tab = open_swept()
  corner = pixel_of(tab, lifted(point(0.0, -0.16), 0.0)) + point(42.0, 6.0)
  expect tab.color_at(plate(), corner.x, corner.y).a == 0
  toggle_hold(tab, :rotunda)
  wait(250ms)
  expect tab.color_at(plate(), corner.x, corner.y).a > 150
}

// How many rows of pixels have ink, in the middle of the slip that's below a near medallion.
fn height_of_name(tab: BrowserTab, note: Note) -> Int {
  top = pixel_of(tab, lifted(rim.place_of(note.middle()) * 1.185 - point(0.0, 0.108), desk.height))
  rows = List.filled_by(15, down => top.y + 3.0 + F64(down))
  rows.count(y => List.filled_by(12, across => top.x - 12.0 + F64(across)).any(x => {
    color = tab.color_at(plate(), x, y)
    color.a == 255 and color.r < 200
  }))
}

test "on a phone, the dial's names are large enough to read" {
  set_time_limit(2m)
  tab = open_studio()
  tab.resize(390, 800)
  wait(250ms)
  expect 9 <= height_of_name(tab, :star) <= 12
}
