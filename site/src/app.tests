import test_tabs { BrowserTab, css, wait }
import ./game/cities { City }
import ./game/game { Game }
import ./geometry { lifted, point, polar }
import ./helpers {
  color_at, counts, counts_of, finish, ledger, lying, open_small_studio, open_studio, pixel_of,
  plate, point_to, poured, start_stroke, stroke,
}
import ./plate/rim { Note }

with test_tabs

// In how many of eight directions there's sand at about this distance from the middle.
fn sandy_directions(tab: BrowserTab, radius: F64) -> Int {
  angles = List.filled_by(8, step => F64(step) * 0.785)
  angles.count(angle => {
    places = List.filled_by(9, step => polar(radius + F64(step - 4) * 0.007, angle))
    colors = places.map(at => color_at(tab, lifted(at, 0.0)))
    colors.any(color => color.a > 100 and color.r > color.b + 20)
  })
}

test "bowing the Halo gathers a ring of sand, and lifting the bow raises the colonnade" {
  set_time_limit(2m)
  tab = open_studio()
  expect tab.texts(css(".name")) == ["Colonnade", "Rotunda", "Observatory", "Harbour"]
  start_stroke(tab, Note.halo.middle())
  wait(3s)
  expect sandy_directions(tab, 0.68) == 8 and sandy_directions(tab, 0.4) == 0
  expect tab.texts(css(".enough .name")) == ["Colonnade"]
  expect ledger(tab) == ["6,000", "0", "0"]
  tab.pointer_up()
  expect tab.texts(css(".raised .name")) == ["Colonnade"]
  expect ledger(tab) == ["5,350", "650", "0"]
}

test "the page counts the grains that are really on a footprint, and really over the rim" {
  tab = open_studio()
  stroke(tab, Note.rose.middle(), 2s)

  var game = Game(:aubade)
  game.shake(game.figure(Note.rose.middle(), []), 120)
  in_rotunda = game.grains.count(grain => grain.at.length() <= 0.16)
  fallen = game.grains.count(grain => grain.at.length() > 1.0)
  expect counts(tab)[1] == "{in_rotunda} of 550"
  expect fallen > 0 and ledger(tab) == [(6000 - fallen).with_commas(), "0", "{fallen}"]
}

test "the sand lies still unless the bow is pressed to the rim" {
  tab = open_studio()
  point_to(tab, rim.place_of(Note.wheel.middle()))
  wait(1s)
  point_to(tab, point(0.2, 0.0))
  tab.pointer_down()
  wait(1s)
  expect tab.name_of(plate()) == "The plate, with the bow on the Wheel and 0 clamps set"
  expect lying(tab) == poured
}

test "a stroke ends when the tab is left" {
  tab = open_studio()
  start_stroke(tab, Note.star.middle())
  wait(250ms)
  tab.hide()
  left_at = counts(tab)
  tab.show()
  wait(1s)
  expect counts(tab) == left_at
}

test "a stroke doesn't carry on in another city, or behind the help" {
  tab = open_studio()
  tab.key_down("space")
  wait(250ms)
  tab.click(each("Cantilena", "How to play"))
  resting = counts(tab)
  wait(500ms)
  expect counts(tab) == resting
}

test "a second finger doesn't take the bow, and an interrupted touch lifts it" {
  set_time_limit(2m)
  tab = open_studio()
  (south, north) =
    (pixel_of(tab, lifted(point(0.0, -1.0), 0.0)), pixel_of(tab, lifted(point(0.0, 1.0), 0.0)))
  tab.finger_down(plate(), south.x, south.y)
  tab.finger_down(plate(), north.x, north.y, finger: 2)
  tab.finger_up(finger: 2)
  wait(2s)
  expect tab.texts(css(".enough .name")) == ["Colonnade"]
  tab.cancel_touch()
  expect tab.texts(css(".raised .name")) == ["Colonnade"]
}

test "a building rises in white card, on its own footprint" {
  tab = open_studio()
  dome = lifted(point(0.0, 0.68), 0.165)
  expect color_at(tab, dome).b < 210
  stroke(tab, Note.halo.middle(), 2s)
  wait(2s)
  expect color_at(tab, dome).b > 210 and color_at(tab, dome).r > 210
  expect color_at(tab, lifted(point(0.0, 0.0), 0.2)).a == 0
}

test "Aubade can be finished by hand" {
  set_time_limit(3m)
  tab = open_studio()
  finish(tab, :aubade)
  expect counts(tab) == ["raised", "raised", "raised", "raised"]
  expect ledger(tab) == ["3,797", "2,060", "143"]
}

// A browser's sines needn't match those that the rules' own tests run with.
test "the two larger cities can be finished by hand too" {
  set_time_limit(5m)
  (city, built) = each((City.cantilena, "2,590"), (City.carillon, "3,960"))
  tab = open_studio()
  tab.click(city.title)
  finish(tab, city)
  tab.reload()
  expect counts(tab) == List<Text>.filled(city.sites().size, "raised") and ledger(tab)[1] == built
  expect tab.is_visible("{city.title} ✓")
}

test "a second's bowing moves the sand alike when frames don't line up with ticks" {
  set_time_limit(3m)
  tab = open_small_studio(window: :upright)
  tab.set_frame_rate(each(25, 100))
  wait(1s)
  stroke(tab, 40, 1s)

  var game = Game(:aubade)
  game.shake(game.figure(40, []), 60)
  expect counts(tab) == counts_of(game)
}

test "on a phone, the whole table is in view and can be bowed" {
  tab = open_studio()
  tab.resize(360, 640)
  table = tab.bounding_box(plate())
  expect table.width == 360.0 and table.y + table.height < 640.0
  expect not tab.overflows_horizontally(css("html"))
  stroke(tab, Note.halo.middle(), 2s)
  expect counts(tab)[0] == "raised"
}

test "nothing that someone clicks or types breaks the page" {
  set_time_limit(5m)
  tab = open_small_studio()
  tab.run_random_steps(30)
}
