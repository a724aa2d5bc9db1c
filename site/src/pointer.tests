import test_tabs { BrowserTab, wait }
import ./game/game { Game }
import ./geometry { lifted }
import ./helpers {
  caption, counts, counts_of, drag, has_clamps, is_clamp_drawn, open_small_studio, open_studio,
  pixel_of, plate, play_stroke, point_to, start_stroke, stroke,
}

with test_tabs

test "a clamp that's dragged to the rim is drawn there, and changes the figure" {
  tab = open_studio()
  drag(tab, clamps.resting_places[0], rim.place_of(25))
  stroke(tab, 6, 1s)
  expect is_clamp_drawn(tab, 25) and not is_clamp_drawn(tab, 100)

  var game = Game(:aubade)
  game.shake(game.figure(6, [25]), 60)
  expect counts(tab)[0] == "{game.progress()[0].lying} of 650"
}

test "the sand feels both clamps and the building that stands" {
  set_time_limit(2m)
  tab = open_studio()
  stroke(tab, 6, 2s)
  drag(tab, clamps.resting_places[0], rim.place_of(100))
  drag(tab, clamps.resting_places[1], rim.place_of(25))
  stroke(tab, 42, 1s)
  expect is_clamp_drawn(tab, 25) and is_clamp_drawn(tab, 100)

  var game = Game(:aubade)
  expect play_stroke(edit game, 6, 120) == [:colonnade]
  game.shake(game.figure(42, [25, 100]), 60)
  expect counts(tab) == counts_of(game)
}

test "a clamp can be moved along the rim, and dragged off it" {
  tab = open_studio()
  drag(tab, clamps.resting_places[1], rim.place_of(25))
  drag(tab, clamps.resting_places[0], rim.place_of(25))
  expect has_clamps(tab, "2 clamps")
  drag(tab, rim.place_of(25), rim.place_of(70))
  expect has_clamps(tab, "2 clamps")
  drag(tab, rim.place_of(70), point(0.0, 0.0))
  expect has_clamps(tab, "1 clamp")
}

test "the clamps come off on starting again, and don't go along to another city" {
  tab = open_studio()
  tab.press("c")
  stroke(tab, 40, 250ms)
  expect has_clamps(tab, "1 clamp")
  tab.click(each("Start again", "Carillon"))
  expect has_clamps(tab, "0 clamps")
}

test "a clamp goes back to its place if the touch is interrupted" {
  tab = open_studio()
  drag(tab, clamps.resting_places[0], rim.place_of(25))
  from = pixel_of(tab, lifted(rim.place_of(25), 0.0))
  tab.finger_down(plate(), from.x, from.y)
  tab.finger_move(plate(), 490.0, 400.0)
  wait(250ms)
  expect has_clamps(tab, "0 clamps")
  tab.cancel_touch()
  expect has_clamps(tab, "1 clamp")
}

test "the bow slides along the rim in one stroke, even if the pointer strays inward" {
  tab = open_studio()
  start_stroke(tab, 14)
  wait(500ms)
  point_to(tab, rim.place_of(40) * 0.4)
  wait(500ms)

  var game = Game(:aubade)
  for notch in [14, 40] { game.shake(game.figure(notch, []), 30) }
  expect counts(tab)[1] == "{game.progress()[1].lying} of 550"
}

test "a click on a clamp doesn't lift the bow while Space is held" {
  tab = open_studio()
  tab.key_down("space")
  wait(250ms)
  drag(tab, clamps.resting_places[0], clamps.resting_places[0])
  expect caption(tab).starts_with("The Halo, at")
}

type Control = space | on_rim | on_clamp | play_for_me

fn take_up(tab: BrowserTab, control: Control) {
  match control {
    :space => tab.key_down("space")
    :on_rim => start_stroke(tab, 6)
    :on_clamp => {
      point_to(tab, clamps.resting_places[0])
      tab.pointer_down()
    }
    :play_for_me => {
      tab.press_in("Play for me", "enter")
      tab.focus(plate())
      wait(750ms)
    }
  }
}

fn let_go_of(tab: BrowserTab, control: Control) {
  match control {
    :space => tab.key_up("space")
    :on_rim | :on_clamp => tab.pointer_up()
    :play_for_me => tab.press_in("Play for me", "enter")
  }
}

fn is_sand_moving(tab: BrowserTab) -> Bool {
  earlier = counts(tab)
  wait(250ms)
  counts(tab) != earlier
}

test "a stroke ends when the control that began it lets go, and not when another does" {
  set_time_limit(5m)
  (bower, other) = each(
    (Control.space, Control.on_rim),
    (Control.space, Control.on_clamp),
    (Control.on_rim, Control.space),
    (Control.play_for_me, Control.space),
    (Control.play_for_me, Control.on_rim),
  )

  tab = open_small_studio(window: :upright)

  // A press takes the bow from the architect, so there the other control can only come first.
  if bower == :play_for_me or each(true, false) {
    take_up(tab, other)
    tab.press("ctrl+z")
    take_up(tab, bower)
  } else {
    take_up(tab, bower)
    take_up(tab, other)
  }

  let_go_of(tab, other)
  expect is_sand_moving(tab)
  let_go_of(tab, bower)
  expect not is_sand_moving(tab)
}
