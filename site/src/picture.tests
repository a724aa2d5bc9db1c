import test_tabs { BrowserTab, TestColor, css, wait }
import ./geometry { lifted, point }
import ./helpers { color_at, open_studio, pixel_of, point_to, stroke }
import ./plate/vibration { Weight }

with test_tabs

fn is_blue(color: TestColor) -> Bool { color.a > 40 and color.b > color.r + 40 }

// Some points along a figure's lines, in a part of the plate that nothing stands in front of.
fn samples_of(figure: Figure) -> List<Point> {
  places = figure.still_lines().map(line => line.to).filter(at => at.y < -0.45 and at.x < 0.3)
  List.filled_by(10, i => places[i * places.size / 10])
}

test "the blue lines are those of the plate under its present load" {
  set_time_limit(2m)
  tab = open_studio()
  stroke(tab, 6, 2s)
  point_to(tab, rim.place_of(42))
  wait(500ms)
  colonnade = Load { weights: [Weight { at: point(0.0, 0.68), mass: 0.01625 }] }
  (loaded, bare) = (samples_of(Figure(42, colonnade)), samples_of(Figure(42, Load {})))
  expect loaded.count(at => is_blue(color_at(tab, lifted(at, 0.0)))) >= 9
  expect bare.count(at => is_blue(color_at(tab, lifted(at, 0.0)))) <= 2
}

// Whether the Halo's medallion has a line about two thirds of the way to its north edge. The line
// is only a pixel wide, so this looks at several.
fn dial_shows_ring(tab: BrowserTab) -> Bool {
  [0.6, 0.63, 0.66, 0.69, 0.72, 0.75].any(share => {
    pixel = pixel_of(tab, lifted(point(0.0, -1.185 + 0.108 * share), desk.height))
    tab.color_at(css("#ground"), pixel.x, pixel.y).r > 100
  })
}

test "the dial's figures follow the clamps" {
  tab = open_studio()
  expect dial_shows_ring(tab)
  for key in ["up", "up", "c"] { tab.press(key) }
  wait(250ms)
  expect not dial_shows_ring(tab)
  tab.press("x")
  wait(250ms)
  expect dial_shows_ring(tab)
}

test "a building that's undone leaves the picture" {
  set_time_limit(2m)
  tab = open_studio()
  dome = lifted(point(0.0, 0.68), 0.165)
  poured = color_at(tab, dome)
  stroke(tab, 6, 2s)
  wait(2s)
  expect color_at(tab, dome).b > 210 and poured.b < 210
  tab.click("Undo")
  wait(250ms)
  expect color_at(tab, dome) == poured
}
