import ./rim { Note }
import ./vibration { Weight }

test "the Halo is one ring, about two thirds of the way out" {
  lines = Figure(Note.halo.middle(), Load {}).still_lines()
  expect lines.all(segment => segment.from.length().is_near(0.68, 0.08))
  expect lines.sum(segment => (segment.to - segment.from).length()).is_near(4.27, 0.15)
}

test "the map agrees with the vibration that it was made from" {
  bow = each(Note.all).middle()
  load = Load { weights: [Weight { at: point(0.2, -0.5), mass: 0.02 }], clamps: [0] }
  (figure, motion) = (Figure(bow, load), Vibration(bow, load))
  scale = figure.read_at(corner(40, 9)).swing / motion.swing_at(corner(40, 9))
  for at in [point(0.31, 0.52), point(-0.77, 0.13), point(0.05, -0.98)] {
    expect figure.read_at(at).swing.is_near(motion.swing_at(at) * scale, 0.08)
  }

  expect figure.still_lines().all(segment => figure.read_at(segment.to).swing.abs() < 1e-9)
}

test "the slope is how fast the swing changes" {
  figure = Figure(50, Load {})
  here = figure.read_at(point(0.3, 0.2))
  east = figure.read_at(point(0.3001, 0.2))
  north = figure.read_at(point(0.3, 0.2001))
  expect here.slope.x.is_near((east.swing - here.swing) / 0.0001, 1e-6)
  expect here.slope.y.is_near((north.swing - here.swing) / 0.0001, 1e-6)
}
