const samples: List<Footprint> = [
  Footprint(0.0, 90.0, :disc(0.15)),
  Footprint(0.5, 37.0, :oblong(0.2, 0.1)),
  Footprint(0.7, 180.0, :crescent(0.3, 0.05)),
]

test "an oblong lies across the line to the middle" {
  east = Footprint(0.5, 0.0, :oblong(0.2, 0.1))
  expect east.contains(point(0.59, 0.19)) and east.contains(point(0.41, -0.19))
  expect not east.contains(point(0.61, 0.0)) and not east.contains(point(0.5, 0.21))
}

test "a crescent follows its circle, and not its tangent" {
  west = samples[2]
  expect west.contains(polar(0.7, 157.0.to_radians()))
  expect west.contains(polar(0.7, 203.0.to_radians()))
  expect not west.contains(polar(0.7, 206.0.to_radians()))
  expect not west.contains(point(-0.72, 0.28))
}

test "the outline that's drawn is the edge of what counts" {
  footprint = each(samples)
  expect footprint.outline(margin: -0.001).all(at => footprint.contains(at))
  expect not footprint.outline(margin: 0.001).any(at => footprint.contains(at))
}

test "a point is pushed out by the shortest way" {
  footprint = each(samples)
  expect not footprint.contains(footprint.pushed_out(footprint.center, 0.002))
  for inside in footprint.outline(margin: -0.01) {
    outside = footprint.pushed_out(inside, 0.002)
    expect not footprint.contains(outside) and (outside - inside).length() < 0.014
  }
}
