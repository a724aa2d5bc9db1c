fn bending_modes(diameters: Int) -> List<Mode> {
  all.filter(mode => mode.diameters == diameters and mode.pitch > 0.0)
}

// The radii at which a mode's profile changes sign, to the nearest 200th.
fn still_circles(mode: Mode) -> List<F64> {
  radii = List.filled_by(199, step => F64(step + 1) / 200.0)
  radii.filter(radius => along(mode.profile, radius) * along(mode.profile, radius + 0.005) < 0.0)
}

// The expected figures in this file are the textbook's, for a free disc with Poisson's ratio 0.33.
test "the lowest pitches are those of a real free plate, to 1%" {
  (diameters, index, expected) = each(
    (2, 0, 5.253),
    (0, 0, 9.084),
    (3, 0, 12.23),
    (1, 0, 20.52),
    (2, 1, 35.25),
    (0, 1, 38.55),
    (3, 1, 52.91),
    (1, 1, 59.86),
    (0, 2, 87.80),
  )
  expect bending_modes(diameters)[index].pitch.is_near(expected, expected / 100.0)
}

test "the still circles lie where a real plate's do" {
  expected: List<List<F64>> = [[0.680], [0.391, 0.843], [0.257, 0.591, 0.893]]
  for index, radii in expected {
    found = still_circles(bending_modes(0)[index])
    expect found.size == radii.size
    for i, radius in radii { expect found[i].is_near(radius, 0.01) }
  }
}

test "bobbing and rocking are scaled as a disc's mass and inertia require" {
  expect along(all[0].profile, 0.3).is_near(1.0, 0.001)
  expect along(all[1].profile, 1.0).is_near(2.0, 0.001)
}
