// The streets between the landmarks. Their houses and trees are only scenery, which the model maker
// adds when the bowing is over, so they take no sand and have no weight.
import math { pi, tau }
import ../game/cities { City }
import ../game/footprint { Footprint, Shape }
import ../geometry { Point }
import ../plate/hopping { luck }
import ./card { Part, stack }
import ./landmarks { Design }
import ./model { Model }
import ./shapes { block, column, lathe, roof }

const terraces = [0.29, 0.43, 0.57, 0.71, 0.86]
const avenues = 8
const avenue_width = 0.07
const half_frontage = 0.03
const half_depth = 0.028
const lot_shape = Shape.oblong(half_frontage, half_depth)

pub fn lots_of(city: City) -> List<Footprint> {
  terraces.flat_map(radius => terrace(radius)).filter(lot => is_free(lot, city))
}

// A ring of lots, which the avenues cut into equal rows.
fn terrace(radius: F64) -> List<Footprint> {
  spacing = 2.0 * half_frontage * 1.14
  count = ((tau * radius / F64(avenues) - avenue_width) / spacing).to_int_clamped(0, 20)
  var lots = List<Footprint>()
  for row in 0..avenues {
    middle = tau * (F64(row) + 0.5) / F64(avenues)
    for door in 0..count {
      offset = (F64(door) - F64(count - 1) / 2.0) * spacing
      lots.push(Footprint(radius, (middle + offset / radius).to_degrees(), lot_shape))
    }
  }

  lots
}

// Each landmark has an open square round it.
fn is_free(lot: Footprint, city: City) -> Bool {
  city.sites().all(site => {
    is_near = site.footprint.outline().any(at => (at - lot.center).length() < 0.1)
    not is_near and not site.footprint.contains(lot.center)
  })
}

pub fn model_on(lot: Footprint, number: Int) -> Model {
  taste = luck(number, 9)
  part = if taste.x < -0.35 { tree(0.045 + 0.012 * taste.y) } else { house(taste) }
  Model(Design { base: none, pieces: [part] }, lot)
}

fn house(taste: Point) -> Part {
  storey = block(half_frontage - 0.003, half_depth - 0.005, 0.024, bay: 0.024)
  covering = if taste.x < 0.4 {
    roof(half_frontage, half_depth - 0.002, 0.018, half_frontage - 0.008)
  } else {
    roof(half_depth - 0.002, half_frontage, 0.022, half_depth - 0.002).turned(pi / 2.0)
  }

  stack(List.filled(if taste.y > 0.35 { 2 } else { 1 }, storey) + [covering])
}

fn tree(height: F64) -> Part {
  crown = [(0.008, 0.0), (0.021, height * 0.3), (0.016, height * 0.7), (0.0, height)]
  stack([column(0.003, 0.012), lathe(crown, 6).made_of(:leaf)])
}
