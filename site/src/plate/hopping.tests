import ./rim { Note }
import ./vibration { Load, Weight }

fn settled(figure: Figure, grain: Int) -> Point {
  var at = luck(grain, -1) * 0.6
  for tick in 0..3 * ticks_per_second {
    if at.length() <= 1.0 { at = landing(at, figure, grain, tick) }
  }

  at
}

fn count_on_lines(grains: [Point], figure: Figure) -> Int {
  lines = figure.still_lines()
  grains.count(at => {
    figure.read_at(at).swing.abs() < 0.15 or lines.any(line => (line.to - at).length() < 0.02)
  })
}

test "grains leave the shaking places and gather along the still ones" {
  load = each(Load {}, Load { weights: [Weight { at: point(0.4, 0.1), mass: 0.02 }], clamps: [0] })
  figure = Figure(each(Note.all).middle(), load)
  before = List.filled_by(300, grain => luck(grain, -1) * 0.6)
  after = List.filled_by(300, grain => settled(figure, grain))
  expect count_on_lines(before, figure) < 170
  expect count_on_lines(after, figure) > 285
}

test "luck favors no direction" {
  var sum = point(0.0, 0.0)
  for tick in 0..10000 { sum += luck(7, tick) }
  expect sum.length() < 200.0
}
