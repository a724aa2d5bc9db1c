// Getting about the page with a finger.
import test_tabs { BoundingBox, BrowserTab, css, open_blank_tab, wait }
import ./geometry { lifted }
import ./helpers { after_one, hold_button, lying, pixel_of, plate }
import ./plate/rim
import ./scene/clamps { resting_places }

with test_tabs

data Screen { tab: BrowserTab, width: Int, height: Int }

fn open_screen(width: Int, height: Int) -> Screen {
  tab = open_blank_tab()
  tab.add_touch_screen()
  tab.resize(width, height)
  tab.visit("/")
  tab.set_frame_rate(4)
  wait(500ms)
  Screen { tab, width, height }
}

fn Screen.scrolled(self) -> F64 { -@tab.bounding_box(css("html")).y }

// From one height in the window to another, near its left edge.
fn Screen.swipe(self, from: F64, to: F64) {
  top = @scrolled()
  @tab.finger_down(css("html"), 8.0, top + from)
  @tab.finger_move(css("html"), 8.0, top + to)
  @tab.finger_up()
}

fn Screen.shows(self, box: BoundingBox) -> Bool {
  0.0 <= box.y + box.height / 2.0 <= F64(@height) and 0.0 <= box.x + box.width / 2.0 <= F64(@width)
}

// This tries both ends of the window, and keeps a fingertip's width from its edges.
fn Screen.can_swipe_to(self, button: Str) -> Bool {
  height = F64(@height)
  for i in 0..24 {
    box = @tab.bounding_box(button)
    if @shows(box) { return true }
    from = if i % 2 == 0 { 40.0 } else { height - 40.0 }
    @swipe(from, (from + height / 2.0 - box.y).clamp(0.0, height - 1.0))
  }

  false
}

test "on a nearly square screen, a finger gets past the table to the buttons, and back" {
  set_time_limit(5m)
  (width, height) = each((690, 700), (690, 750), (673, 700), (390, 400))
  screen = open_screen(width, height)
  screen.tab.scroll_by(css("h1"), 0.0, 116.0)
  expect screen.scrolled() == 116.0
  if width == 690 { screen.tab.reload() }
  for button in ["Undo", hold_button(:harbour), "Carillon"] { expect screen.can_swipe_to(button) }
}

test "a finger that bows or drags a clamp doesn't scroll the page" {
  set_time_limit(5m)
  (width, height) = each((690, 700), (690, 750), (673, 700), (390, 400))
  screen = open_screen(width, height)
  tab = screen.tab
  tab.scroll_by(css("h1"), 0.0, 116.0)
  halo = pixel_of(tab, lifted(rim.place_of(6), 0.0))
  tab.finger_down(plate(), halo.x, halo.y)
  wait(2s)
  tab.finger_up()
  expect lying(tab) == after_one
  for (from, to) in [(rim.place_of(40), rim.place_of(15)), (resting_places[0], rim.place_of(70))] {
    (start, end) = (pixel_of(tab, lifted(from, 0.0)), pixel_of(tab, lifted(to, 0.0)))
    tab.finger_down(plate(), start.x, start.y)
    tab.finger_move(plate(), end.x, end.y)
    tab.finger_up()
  }

  expect helpers.has_clamps(tab, "1 clamp") and screen.scrolled() == 116.0
}
