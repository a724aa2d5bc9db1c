const town: List<Weight> = [
  Weight { at: point(0.3, 0.4), mass: 0.02 },
  Weight { at: point(-0.6, 0.1), mass: 0.01 },
]

test "a clamp holds its place still, under any bowing" (bow: Notch, steps: u8) {
  clamps: List<Notch> = [rim.turned(bow, 3 + Int(steps) % 50), rim.turned(bow, -7)]
  vibration = Vibration(bow, Load { weights: town, clamps })
  expect clamps.all(clamp => vibration.swing_at(rim.place_of(clamp)).abs() < 1e-9)
  expect town.any(weight => vibration.swing_at(weight.at).abs() > 1e-7)
}

test "bowing a clamp moves nothing" (notch: Notch) {
  vibration = Vibration(30, Load { clamps: [30] })
  expect vibration.swing_at(rim.place_of(notch) * each(0.0, 0.3, 0.7, 1.0)).abs() < 1e-12
}

test "a bare plate moves alike on both sides of the bow" (bow: Notch) {
  vibration = Vibration(bow, Load {})
  angle = rim.angle_at(F64(bow))
  left = vibration.swing_at(polar(0.5, angle + 0.7))
  expect left.is_near(vibration.swing_at(polar(0.5, angle - 0.7)), 1e-9)
}

fn mean_swing(vibration: Vibration) -> F64 {
  var sum = 0.0
  for ring in 0..200 {
    radius = (F64(ring) + 0.5) / 200.0
    for degrees in 0..360 by 10 {
      sum += vibration.swing_at(polar(radius, F64(degrees).to_radians())) * 2.0 * radius
    }
  }

  sum / (200.0 * 36.0)
}

// This doesn't depend on how the motion was found. Nothing but the bow acts on a plate that has no
// clamps, so its force has to be the sum of each mass times its acceleration.
test "the plate and its weights together obey Newton's second law" {
  load = Load { weights: town }
  bow = each(rim.Note.halo, rim.Note.star, rim.Note.bridge).middle()
  vibration = Vibration(bow, load)
  carried = town.sum(weight => weight.mass * vibration.swing_at(weight.at))
  force = -pitch_of(bow, load).powi(2) * (mean_swing(vibration) + carried)
  expect force.is_near(1.0, 0.05)
}

test "a fifth more weight lowers a note by an eleventh" {
  load = Load { weights: [Weight { at: point(0.0, 0.0), mass: 0.21 }] }
  expect pitch_of(0, load).is_near(9.2 / 1.1, 1e-9)
}
