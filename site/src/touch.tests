// Getting about the page with a finger.
import test_tabs { BoundingBox, BrowserTab, becomes_true, css, open_blank_tab, wait }
import ./geometry { Point, lifted, point }
import ./helpers {
  after_one, buttons, finished, has_clamps, hold_button, load_save, lying, pixel_of, plate,
}
import ./plate/rim
import ./scene/clamps { resting_places }

with test_tabs

data Screen { tab: BrowserTab, width: Int, height: Int }

fn open_screen(width: Int, height: Int) -> Screen {
  tab = open_blank_tab()
  tab.add_touch_screen()
  tab.resize(width, height)
  tab.visit("/")
  tab.set_frame_rate(4)
  wait(500ms)
  Screen { tab, width, height }
}

fn Screen.scrolled(self) -> F64 { -@tab.bounding_box(css("html")).y }

// From one height in the window to another, near its left edge.
fn Screen.swipe(self, from: F64, to: F64) {
  top = @scrolled()
  @tab.finger_down(css("html"), 8.0, top + from)
  @tab.finger_move(css("html"), 8.0, top + to)
  @tab.finger_up()
}

fn Screen.shows(self, box: BoundingBox) -> Bool {
  0.0 <= box.y + box.height / 2.0 <= F64(@height) and 0.0 <= box.x + box.width / 2.0 <= F64(@width)
}

// This tries both ends of the window and its middle, and keeps a fingertip's width from its edges.
fn Screen.can_swipe_to(self, button: Str) -> Bool {
  height = F64(@height)
  for i in 0..24 {
    box = @tab.bounding_box(button)
    if @shows(box) { return true }
    from = [40.0, height / 2.0, height - 40.0][i % 3]
    @swipe(from, (from + height / 2.0 - box.y).clamp(0.0, height - 1.0))
  }

  false
}

test "on a nearly square screen, a finger gets past the table to the buttons, and back" {
  set_time_limit(5m)
  (width, height) = each((690, 700), (690, 750), (673, 700), (390, 400))
  screen = open_screen(width, height)
  screen.tab.scroll_by(css("h1"), 0.0, 116.0)
  expect screen.scrolled() == 116.0
  if width == 690 { screen.tab.reload() }
  for button in ["Undo", hold_button(:harbour), "Carillon"] { expect screen.can_swipe_to(button) }
}

// A step on the table itself would scroll it into view, so the finger is aimed at the whole page.
fn Screen.place_of(self, at: Point) -> Point {
  table = @tab.bounding_box(plate())
  pixel_of(@tab, lifted(at, 0.0)) + point(table.x, table.y + @scrolled())
}

test "a finger that bows or drags a clamp doesn't scroll the page" {
  set_time_limit(5m)
  (width, height) = each((690, 700), (690, 750), (673, 700), (390, 400))
  screen = open_screen(width, height)
  tab = screen.tab
  tab.scroll_by(css("h1"), 0.0, 116.0)
  halo = screen.place_of(rim.place_of(6))
  tab.finger_down(css("html"), halo.x, halo.y)
  wait(2s)
  tab.finger_up()
  expect lying(tab) == after_one
  for (from, to) in [(rim.place_of(40), rim.place_of(15)), (resting_places[0], rim.place_of(70))] {
    (start, end) = (screen.place_of(from), screen.place_of(to))
    tab.finger_down(css("html"), start.x, start.y)
    tab.finger_move(css("html"), end.x, end.y)
    tab.finger_up()
  }

  expect has_clamps(tab, "1 clamp") and screen.scrolled() == 116.0
}

// These lie on both sides of each size where the layout changes.
const lengths = [240, 320, 390, 400, 479, 480, 500, 501, 600, 690, 700, 800, 900, 901, 1000, 1280]

const fingertip = 44.0

fn is_inside(box: BoundingBox, frame: BoundingBox) -> Bool {
  frame.x <= box.x
    and box.x + box.width <= frame.x + frame.width
    and frame.y <= box.y
    and box.y + box.height <= frame.y + frame.height
}

test "at every size, a finger has room to swipe beside the table, and the table hides no button" {
  set_time_limit(5m)
  tab = open_screen(lengths[0], lengths[0]).tab
  load_save(tab, finished(:aubade))
  var stuck = List<(Int, Int)>(), cut_off = List<(Int, Int)>()
  for width in lengths {
    for height in lengths {
      tab.resize(width, height)
      table = tab.bounding_box(plate())

      // Wherever the page is scrolled to, half of the spare height is on one side of the table.
      if max(table.x, (F64(height) - table.height) / 2.0) < fingertip {
        stuck.push((width, height))
      }

      if not tab.bounding_boxes(css(".stage button")).all(box => is_inside(box, table)) {
        cut_off.push((width, height))
      }
    }
  }

  expect (stuck, cut_off) == ([], [])
}

test "from the middle of the table, a finger reaches every button, in a window of any shape" {
  set_time_limit(10m)
  (width, height) = each((690, 700), (390, 800), (320, 240), (700, 300))
  screen = open_screen(width, height)
  tab = screen.tab
  tab.click("Carillon")
  table = tab.bounding_box(plate())
  tab.scroll_by(css("h1"), 0.0, max(table.y + (table.height - F64(height)) / 2.0, 0.0))
  names = buttons(tab)
  expect names.size >= 26
  for button in names.reversed() + names { expect screen.can_swipe_to(button) }
}

test "the table keeps its place on a desktop and on a phone" {
  tab = open_screen(1280, 800).tab
  expect tab.bounding_box(plate()) == BoundingBox { x: 300.0, y: 0.0, width: 980.0, height: 800.0 }
  tab.resize(390, 800)
  table = tab.bounding_box(plate())
  expect table.x == 0.0 and table.width == 390.0 and table.height.round() == 437.0
}

// A test's zoom ends when its fingers lift, so this can't go on to pinch the table itself.
test "the table can be pinched just while the page is zoomed in, when it may fill any screen" {
  set_time_limit(2m)
  tab = open_screen(390, 800).tab
  expect tab.count(css(".stage.zoomed")) == 0
  for (finger, x) in [(1, 150.0), (2, 200.0)] {
    tab.finger_down(css("html"), x, 30.0, finger: finger)
  }

  for (finger, x) in [(1, 20.0), (2, 340.0)] {
    tab.finger_move(css("html"), x, 30.0, finger: finger)
  }

  expect becomes_true(2s, () => tab.count(css(".stage.zoomed")) == 1)
  for finger in [1, 2] { tab.finger_up(finger: finger) }
  expect becomes_true(2s, () => tab.count(css(".stage.zoomed")) == 0)
}
