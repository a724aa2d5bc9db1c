// The design of each building, in its footprint's own coordinates.
import math { pi }
import ../game/cities { Building }
import ../geometry { Point3 }
import ./card { Part, group, stack }
import ./shapes { archway, block, column, dome, drum, lathe, roof, seating, sheet, spire }

// The pieces stand side by side on the base, which is too low to hide anything.
pub data Design { base: Part?, pieces: List<Part> }

pub table design_of(building: Building) -> Design {
  :colonnade   => colonnade()
  :rotunda     => rotunda()
  :observatory => observatory()
  :harbour     => harbour()
  :temple      => temple()
  :theatre     => theatre()
  :campanile   => campanile()
  :gate        => gate()
  :parliament  => parliament()
  :aqueduct    => aqueduct()
}

const step = 0.007

fn standing_on(take base: Part, pieces: [Part]) -> Design {
  floor = base.high.z
  Design { base, pieces: pieces.map(piece => piece.at(0.0, 0.0, z: floor)) }
}

fn round_steps(radius: F64) -> Part {
  stack([drum(radius, step, sides: 40), drum(radius - 0.01, step, sides: 40)])
}

fn square_steps(half_width: F64, half_depth: F64) -> Part {
  stack([block(half_width, half_depth, step), block(half_width - 0.01, half_depth - 0.01, step)])
}

fn row(part: Part, count: Size, spacing: F64) -> List<Part> {
  List.filled_by(count, i => part.at((F64(i) - F64(count - 1) / 2.0) * spacing, 0.0))
}

fn lantern(radius: F64) -> Part {
  stack([
    drum(radius, radius * 1.8, sides: 8, bay: 1.0),
    dome(radius * 1.2, radius, sides: 8).made_of(:gilt),
    spire(radius * 0.2, radius * 2.0).made_of(:gilt),
  ])
}

fn pediment(half_width: F64, half_depth: F64) -> Part {
  gable = roof(half_depth + 0.004, half_width + 0.004, half_width * 0.42, half_depth + 0.004)
  stack([block(half_width, half_depth, 0.012), gable.turned(pi / 2.0)])
}

fn colonnade() -> Design {
  pair = [column(0.007, 0.1).at(0.0, -0.034), column(0.007, 0.1).at(0.0, 0.034)]
  bay = stack([group(pair), block(0.0235, 0.044, 0.014), roof(0.0235, 0.046, 0.02, 0.0235)])
  pavilion = stack([
    archway(0.037, 0.046, 0.125, 0.019),
    block(0.04, 0.05, 0.014),
    dome(0.034, 0.038, sides: 12),
    spire(0.003, 0.03).made_of(:gilt),
  ])
  pieces = row(pavilion, 3, 0.26) + row(bay, 4, 0.046).flat_map(part => row(part, 2, 0.26))
  standing_on(group(row(block(0.0255, 0.055, step), 12, 0.05)), pieces)
}

fn rotunda() -> Design {
  columns = column(0.008, 0.1).at(0.122, 0.0).ring(22)
  standing_on(round_steps(0.16), [
    stack([
      group(columns + [drum(0.088, 0.1, sides: 16, bay: 1.0)]),
      drum(0.135, 0.014, sides: 40),
      drum(0.092, 0.05, bay: 1.0),
      drum(0.098, 0.007),
      dome(0.09, 0.095, sides: 24),
      lantern(0.015),
    ]),
  ])
}

fn observatory() -> Design {
  tube = lathe([(0.007, 0.0), (0.007, 0.04), (0.011, 0.04), (0.011, 0.085)], 8).made_of(:gilt)
  telescope = tube.moved(at => {
    Point3 { x: at.x * 0.7 + at.z * 0.7, y: at.y, z: at.z * 0.7 - at.x * 0.7 - 0.008 }
  })

  standing_on(round_steps(0.125), [
    stack([
      drum(0.102, 0.058, sides: 8, bay: 0.03),
      drum(0.11, 0.008, sides: 8),
      drum(0.06, 0.075, sides: 12, bay: 1.0),
      drum(0.074, 0.007),
      dome(0.062, 0.062),
      telescope,
    ]),
  ])
}

fn boat() -> Part {
  sail = [
    Point3 { x: -0.018, y: 0.0, z: 0.004 },
    Point3 { x: 0.016, y: 0.0, z: 0.004 },
    Point3 { x: 0.008, y: 0.0, z: 0.065 },
  ]

  hull = lathe([(0.005, 0.0), (0.009, 0.009)], 6).moved(at => Point3 { ..at, x: at.x * 3.0 })
  stack([hull, sheet(sail)])
}

fn harbour() -> Design {
  basin = block(0.135, 0.05, 0.001).made_of(:water).at(-0.03, 0.033)
  warehouse = stack([block(0.026, 0.022, 0.05, bay: 0.02), pediment(0.026, 0.022)])
  lighthouse = stack([
    drum(0.032, 0.025, sides: 8),
    lathe([(0.025, 0.0), (0.016, 0.16)], 12),
    drum(0.025, 0.006, sides: 12),
    lantern(0.015),
  ])

  boats = [
    boat().turned(0.5).at(-0.115, 0.04),
    boat().turned(1.1).at(-0.04, 0.028),
    boat().turned(0.8).at(0.045, 0.048),
  ]
  pieces = row(warehouse.at(0.0, -0.056), 5, 0.068) + boats + [lighthouse.at(0.143, 0.048)]
  standing_on(stack([block(0.18, 0.085, step), basin]), pieces)
}

fn temple() -> Design {
  pillar = column(0.0075, 0.105)
  ends = row(pillar.at(0.0, 0.117), 4, 0.029).flat_map(part => [part, part.turned(pi)])
  sides = row(pillar.at(0.0, 0.0725), 9, 0.02925).flat_map(part => part.ring(2))
  hall = group(ends + sides + [block(0.04, 0.06, 0.105, bay: 0.08)])
  standing_on(square_steps(0.1, 0.145), [stack([hall, pediment(0.082, 0.127)])])
}

fn theatre() -> Design {
  obelisk = stack([lathe([(0.008, 0.0), (0.005, 0.06)], 4), spire(0.005, 0.012).made_of(:gilt)])
  var pieces: List<Part> = [obelisk]

  // The seats are higher on the side that's away from the city, so the audience has a view of it.
  (high, low) = (seating(0.06, 0.136, 0.105, 20).ring(20), seating(0.06, 0.136, 0.07, 20).ring(20))
  pieces.extend(high[..10] + low[10..])
  standing_on(round_steps(0.15), pieces)
}

fn campanile() -> Design {
  storey = block(0.034, 0.034, 0.06, bay: 0.022)
  standing_on(square_steps(0.085, 0.085), [
    stack([
      block(0.05, 0.05, 0.05, bay: 0.033),
      block(0.054, 0.054, 0.006),
      storey,
      storey,
      storey,
      block(0.041, 0.041, 0.007),
      group(
        column(0.006, 0.045).at(0.04, 0.0).ring(4)
          + [dome(0.015, 0.03, sides: 8).made_of(:gilt).at(0.0, 0.0, z: 0.008)]
      ),
      block(0.04, 0.04, 0.01),
      roof(0.034, 0.034, 0.085, 0.0),
    ]),
  ])
}

fn gate() -> Design {
  side = stack([archway(0.029, 0.036, 0.07, 0.014), block(0.029, 0.036, 0.055, bay: 0.03)])
  standing_on(block(0.125, 0.065, step), [
    stack([
      group(row(side, 2, 0.15) + [archway(0.046, 0.036, 0.125, 0.03)]),
      block(0.112, 0.044, 0.009),
      block(0.1, 0.033, 0.028, bay: 0.018),
      group(row(spire(0.006, 0.035).made_of(:gilt), 4, 0.058)),
    ]),
  ])
}

fn parliament() -> Design {
  storey = block(0.07, 0.055, 0.042, bay: 0.022)
  wing = stack([storey, storey, block(0.07, 0.06, 0.007), roof(0.07, 0.055, 0.028, 0.04)])
  porch =
    stack([group(row(column(0.0065, 0.085).at(0.0, -0.012), 6, 0.022)), pediment(0.063, 0.022)])
  hall = stack([
    block(0.068, 0.068, 0.07, bay: 0.027),
    block(0.068, 0.068, 0.06, bay: 0.027),
    block(0.072, 0.072, 0.008),
    group(column(0.004, 0.055).at(0.055, 0.0).ring(16) + [drum(0.042, 0.055, sides: 12, bay: 1.0)]),
    drum(0.062, 0.008),
    dome(0.054, 0.07),
    lantern(0.011),
  ])

  pieces = row(wing.at(0.0, 0.02), 2, 0.276) + [hall.at(0.0, 0.02), porch.at(0.0, -0.072)]
  standing_on(square_steps(0.23, 0.115), pieces)
}

fn aqueduct() -> Design {
  span = stack([
    archway(0.035, 0.022, 0.1, 0.023),
    block(0.035, 0.026, 0.006),
    group(row(archway(0.0175, 0.018, 0.045, 0.01), 2, 0.035)),
    block(0.035, 0.022, 0.008),
    block(0.035, 0.012, 0.001).made_of(:water),
  ])

  standing_on(group(row(block(0.035, 0.04, step), 8, 0.07)), row(span, 8, 0.0695))
}
