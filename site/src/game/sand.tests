import ../geometry { point }
import ../plate/rim { Note }
import ../plate/vibration { Load }

const gate = Site { building: :gate, footprint: Footprint(0.5, 0.0, :disc(0.1)) }

fn heap(count: Size, at: Point, fate: Fate = :loose) -> List<Grain> {
  List.filled(count, Grain { at, fate })
}

test "sand is poured evenly, and clear of the rim" {
  grains = poured(6000)
  expect grains.all(grain => grain.at.length() < 0.95)

  // The footprint has 1/81 of the poured area, which is 74 grains' worth.
  expect 65 < lying_on(grains, gate.footprint) < 85
}

test "a building takes only loose grains, from its own footprint, and leaves the rest" {
  center = gate.footprint.center
  var grains = heap(20, point(0.0, 0.0)) + heap(5, center, fate: :spilled) + heap(400, center)
  build_in(edit grains, gate)
  expect tally(grains) == Tally { loose: 70, built: 350, spilled: 5 }
  expect grains[..20] == heap(20, point(0.0, 0.0))
}

test "sand at the very rim spills, and then stays where it fell" {
  figure = Figure(Note.star.middle(), Load {})
  var grains = heap(100, point(0.999, 0.0))
  shake(edit grains, figure, [], 0)
  fallen = grains.filter(grain => grain.fate == :spilled)
  expect 10 < fallen.size < 90
  shake(edit grains, figure, [], 1)
  expect fallen.all(grain => grains.has(grain))
}

test "no loose sand is shaken under a building" {
  figure = Figure(each(Note.all).middle(), Load {})
  var grains = poured(1000)
  for tick in 0..40 {
    shake(edit grains, figure, [gate.footprint], tick)
    expect lying_on(grains, gate.footprint) == 0
  }
}
