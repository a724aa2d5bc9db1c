import test_tabs
import ./helpers { caption, open_studio, start_stroke, stroke }

with test_tabs

test "the plate sings flatter with a building on it" {
  tab = open_studio()
  start_stroke(tab, 114)
  expect caption(tab).starts_with("The Crown, at 1347 Hz.")
  tab.pointer_up()
  stroke(tab, 6, 2s)
  start_stroke(tab, 114)

  // The colonnade adds 1.625% to the mass, which takes 0.8% off the pitch.
  expect caption(tab).starts_with("The Crown, at 1336 Hz.")
}

test "the sound stays off once it's turned off" {
  tab = open_studio()
  tab.click("Sound")
  tab.reload()
  expect tab.attribute("Sound", "aria-pressed") == "false"
}
