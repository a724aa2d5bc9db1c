import test_tabs { css, open_blank_tab }
import ./game/cities { Building }
import ./helpers { hold_button, open_studio, point_to, stroke, toggle_hold, toggle_try }
import ./plate/rim

with test_tabs

test "Carillon's rows, ledger and controls fit a window of 1280 by 800, with marks on the rows" {
  set_time_limit(2m)
  tab = open_blank_tab()
  if each(false, true) { tab.add_touch_screen() }
  tab.visit("/")
  tab.set_frame_rate(4)
  tab.resize(1280, 800)
  tab.click("Carillon")
  unmarked = tab.bounding_boxes(css(".buildings li"))
  for building in [Building.parliament, Building.temple] { toggle_try(tab, building) }
  point_to(tab, rim.place_of(42))
  expect tab.is_visible("comes in reach") and tab.bounding_boxes(css(".buildings li")) == unmarked
  (title, controls) = (tab.bounding_box(css("h1")), tab.bounding_box(css(".controls")))

  // The sheet has a margin of 14 pixels below its controls.
  expect title.y >= 0.0 and controls.y + controls.height <= 800.0 - 14.0
  expect not tab.overflows_horizontally(css("aside"))
}

test "on a phone each toggle suits a finger, and none moves when a building rises" {
  set_time_limit(2m)
  tab = open_studio()
  tab.resize(390, 1400)
  toggle_hold(tab, :colonnade)
  stroke(tab, 6, 2s)
  boxes = tab.bounding_boxes(css(".toggles button"))
  expect boxes.size == 8 and boxes.all(box => box.width >= 44.0 and box.height >= 44.0)
  expect boxes.all(box => boxes.count(other => other.overlaps(box)) == 1)
  expect not tab.overflows_horizontally(css("html"))
  tab.tap(hold_button(:colonnade))
  expect tab.bounding_boxes(css(".toggles button")) == boxes[2..]
}
