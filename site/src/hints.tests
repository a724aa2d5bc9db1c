import test_tabs { BrowserTab, becomes_true, css, wait }
import ./game/game { Game }
import ./game/sand { Grain }
import ./game/saves { SavedGame }
import ./geometry { lifted, point }
import ./helpers {
  after_strokes, at_the_brink, caption, color_at, counts, counts_of, has_clamps, held,
  is_clamp_drawn, ledger, load_save, lying, open_small_studio, open_studio, play_stroke, point_to,
  poured, shrink, stranded, stroke, strokes_saved, toggle_hold,
}

with test_tabs

fn is_marked(tab: BrowserTab, notch: Notch) -> Bool {
  color = color_at(tab, lifted(rim.place_of(notch) * 1.06 + point(0.028, 0.0), 0.0))
  color.a == 255 and color.g > color.r + 50
}

test "doing what a hint says raises the building that it names" {
  tab = open_studio()
  tab.click("Hint")
  wait(500ms)
  expect caption(tab) == "For the Rotunda, hold each green mark for a second: Wheel, then Compass."
  expect is_marked(tab, 62) and is_marked(tab, 42)
  stroke(tab, 62, 1s)
  wait(250ms)
  expect caption(tab).ends_with(": Compass.") and not is_marked(tab, 62)
  stroke(tab, 42, 1s)
  expect tab.texts(css(".raised .name")) == ["Rotunda"]
}

test "a tap on a green mark doesn't count as the stroke that the hint asked for" {
  set_time_limit(2m)
  tab = open_studio()
  tab.click("Hint")
  wait(500ms)
  expect is_marked(tab, 62) and is_marked(tab, 42)
  stroke(tab, 62, 250ms)
  wait(250ms)
  expect not caption(tab).contains("green mark") and not is_marked(tab, 42)
}

test "a hint that needs a clamp sets it" {
  set_time_limit(2m)
  tab = open_studio()
  load_save(tab, stranded())
  wait(250ms)
  expect not is_clamp_drawn(tab, 111)
  tab.click("Hint")
  wait(500ms)
  expect caption(tab).starts_with("For the Harbour") and is_clamp_drawn(tab, 111)
}

test "a hint goes once it no longer applies" {
  set_time_limit(2m)
  tab = open_studio()
  tab.click("Hint")
  wait(500ms)
  match each(0..3) {
    0 => stroke(tab, 100, 250ms)
    1 => tab.press("c")
    else => tab.click("Carillon")
  }

  wait(250ms)
  expect not caption(tab).contains("green mark") and not is_marked(tab, 42)
}

test "the architect stops playing when asked, even in the middle of a stroke" {
  set_time_limit(2m)
  tab = open_studio()
  tab.click("Play for me")
  expect becomes_true(3s, () => lying(tab) != poured)
  tab.click(each("Play for me", "Hint", "Start again"))
  resting = counts(tab)
  wait(2s)
  expect counts(tab) == resting and tab.attribute("Play for me", "aria-pressed") == "false"
}

test "pressing the rim takes the bow back from the architect" {
  set_time_limit(2m)
  tab = open_studio()
  tab.click("Play for me")
  wait(1250ms)
  stroke(tab, 6, 2s)
  expect counts(tab)[0] == "raised" and tab.attribute("Play for me", "aria-pressed") == "false"
}

test "the architect finishes Aubade, and a pointer that passes by doesn't jog the bow" {
  set_time_limit(3m)
  tab = open_studio()
  tab.click("Play for me")
  wait(1s)
  point_to(tab, rim.place_of(90))
  wait(32s)
  expect ledger(tab) == ["3,797", "2,060", "143"]
}

test "the architect stops, and says why, rather than spill the last of the spare sand" {
  set_time_limit(2m)
  tab = open_studio()
  load_save(tab, at_the_brink(10))
  tab.click(each("Play for me", "Hint"))
  wait(3s)
  expect tab.texts(css(".spare")) == ["10 to spare"]
  expect caption(tab).starts_with("The architect’s best idea would spill too much")
  expect tab.attribute("Play for me", "aria-pressed") == "false"
  tab.click("Carillon")
  expect caption(tab).starts_with("Press and hold")
}

// Presses Play for me, and stops the architect once it has made one stroke.
fn play_one_stroke(tab: BrowserTab) {
  earlier = strokes_saved(tab)
  tab.click("Play for me")
  while strokes_saved(tab) == earlier { wait(250ms) }
  tab.click("Play for me")
}

test "Play for me doesn't take over a half-followed hint" {
  set_time_limit(2m)
  tab = open_studio()
  tab.click("Hint")
  wait(500ms)
  expect is_marked(tab, 62) and is_marked(tab, 42)
  stroke(tab, 62, 750ms)
  expect caption(tab).ends_with(": Compass.")
  play_one_stroke(tab)
  expect counts(tab) == ["21 of 650", "raised", "85 of 440", "201 of 420"]
}

test "whoever left green marks on the rim, Play for me plays as it would without them" {
  set_time_limit(5m)
  (button, ticks) = (each("Hint", "Play for me"), each(30, 120))
  tab = open_studio()
  tab.click(button)
  wait(500ms)
  stroke(tab, 63, 1s * ticks / 60)
  expect caption(tab).ends_with(": Compass.")
  play_one_stroke(tab)

  var game = after_strokes(:aubade, [63], ticks)
  fresh = architect.advise(game, []) else panic("there's sand to spare")
  expect fresh.notches[0] != 42
  play_stroke(edit game, fresh.notches[0], 60, clamps: fresh.clamps)
  expect counts(tab) == counts_of(game)
}

fn is_playing(tab: BrowserTab) -> Bool { tab.attribute("Play for me", "aria-pressed") == "true" }

// The architect can't finish Aubade with only 500 grains to spare.
fn open_thin_plate() -> BrowserTab {
  var grains = sand.poured(2560)
  grains.grow_by(3440, Grain { at: point(1.01, 0.0), fate: :spilled })
  tab = open_studio()
  load_save(tab, SavedGame(Game.restored(:aubade, grains, [], 0, 0) else panic("it was refused")))
  tab
}

fn play_until_it_rests(tab: BrowserTab) {
  last = strokes_saved(tab) + 30
  shrink(tab, :upright)
  tab.click("Play for me")
  while is_playing(tab) and strokes_saved(tab) <= last { wait(5s) }
  expect strokes_saved(tab) == last and not is_playing(tab)
  expect caption(tab)
    == "The architect rests after 30 strokes. Carry on, or press Play for me again."

  // is_marked looks at single pixels, which needs the usual size.
  tab.resize(1280, 800)
  wait(250ms)
  for notch in 2..120 by 4 { expect not is_marked(tab, notch) }
}

test "the architect rests after 30 strokes, and Undo takes them all back" {
  set_time_limit(10m)
  tab = open_thin_plate()
  handed_over = counts(tab)
  play_until_it_rests(tab)
  for _ in 0..30 { tab.press("ctrl+z") }
  expect ledger(tab) == ["2,560", "0", "3,440"] and counts(tab) == handed_over
  expect tab.is_disabled("Undo") and caption(tab).starts_with("Press and hold")
}

test "another press allows 30 more strokes, and the player can carry on from there" {
  set_time_limit(15m)
  tab = open_thin_plate()
  for _ in 0..2 { play_until_it_rests(tab) }
  stroke(tab, 6, 250ms)
  expect strokes_saved(tab) == 61 and not caption(tab).starts_with("The architect rests")
}

const all_held = "Every building that’s left is held. Release one to go on."

test "the architect builds round a hold, and then says that all that's left is held" {
  set_time_limit(5m)
  tab = open_small_studio()
  toggle_hold(tab, :rotunda)
  tab.click("Hint")
  wait(500ms)
  expect caption(tab).starts_with("For the ") and not caption(tab).contains("Rotunda")
  tab.click("Play for me")
  while is_playing(tab) { wait(1s) }
  expect tab.texts(css(".raised .name")) == ["Colonnade", "Observatory", "Harbour"]
  expect held(tab) == ["Rotunda"] and caption(tab) == all_held
}

test "with all that's left held, the architect makes no stroke or mark, and moves no clamp" {
  set_time_limit(2m)
  tab = open_studio()
  load_save(tab, stranded())
  toggle_hold(tab, :harbour)
  tab.click(each("Hint", "Play for me"))
  wait(2s)
  expect caption(tab) == all_held and not is_playing(tab) and tab.is_disabled("Undo")
  expect has_clamps(tab, "0 clamps")
  for notch in 2..120 by 4 { expect not is_marked(tab, notch) }
  toggle_hold(tab, :harbour)
  expect caption(tab) != all_held
}

test "a hold or a release clears a hint, and stops the architect even in the middle of a stroke" {
  set_time_limit(3m)
  (button, is_release) = (each("Hint", "Play for me"), each(false, true))
  tab = open_studio()
  if is_release { toggle_hold(tab, :harbour) }
  tab.click(button)
  wait(1250ms)
  expect is_marked(tab, 42)
  toggle_hold(tab, :harbour)
  resting = counts(tab)
  wait(1s)
  expect counts(tab) == resting and not is_playing(tab) and not is_marked(tab, 42)
  expect not caption(tab).contains("green mark")
}

test "a hold is in time for a building that the architect's stroke has already filled" {
  set_time_limit(2m)
  tab = open_studio()
  tab.click("Play for me")
  expect becomes_true(5s, () => tab.texts(css(".enough .name")) == ["Rotunda"])
  toggle_hold(tab, :rotunda)
  wait(1s)
  expect held(tab) == ["Rotunda"] and ledger(tab)[1] == "0"
}
