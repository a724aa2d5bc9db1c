import test_tabs { wait }
import ./helpers { caption, ledger, open_studio, start_stroke, stroke, toggle_hold }

with test_tabs

test "two buildings that fill in one stroke are both named, before the bow lifts and after" {
  set_time_limit(2m)
  tab = open_studio()
  tab.click("Carillon")
  for notch in [30, 2, 54, 2] { stroke(tab, notch, 1s) }
  start_stroke(tab, 14)
  wait(1s)
  expect caption(tab) == "There’s enough sand on the Theatre and the Observatory. Lift the bow!"
  tab.pointer_up()
  expect caption(tab)
    == "You’ve raised the Theatre and the Observatory. The weight bends every figure."
  expect ledger(tab) == ["5,330", "1,670", "0"]
}

test "each tip lasts for three strokes, and after the last they begin again" {
  set_time_limit(3m)
  tab = open_studio()
  toggle_hold(tab, :colonnade)
  for beginning in [
    "Each stretch of the rim",
    "Try a building",
    "Sand runs to the nearest line",
    "If no line goes your way",
    "Where a line runs off the rim",
  ] {
    for _ in 0..3 {
      stroke(tab, 6, 250ms)
      expect caption(tab).starts_with(beginning)
    }
  }

  stroke(tab, 6, 250ms)
  expect caption(tab).starts_with("Each stretch of the rim")
}
