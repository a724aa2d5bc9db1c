// Where a grain is, as a city's save keeps it.
import ../geometry { Point, point }
import ./cities { City }
import ./game { Game }
import ./sand { Fate, Grain }

part lemmas/places

// A place is kept in ten-thousandths of a radius, which is far finer than a pixel.
pub type Place = (i16, i16)
const steps_per_radius = 10000.0

pub fn places_of(game: Game, fate: Fate) -> List<Place> {
  grains = game.grains.filter(grain => grain.fate == fate)
  grains.map(grain => place_of(grain.at, game.city))
}

// Even the corner of a footprint has a place within two steps of its tip.
const nearby_steps = [-2.0, -1.0, 0.0, 1.0, 2.0]

// Where truncating would carry a grain over an edge, it's given the nearest place on its own side.
fn place_of(at: Point, city: City) -> Place {
  claim result == truncated(at) or sand.is_on_plate(point_at(result)) == sand.is_on_plate(at)

  if lie_alike(point_at(truncated(at)), at, city) { return truncated(at) }
  var best = truncated(at), best_gap = 1.0
  for east in nearby_steps {
    for north in nearby_steps {
      place = truncated(at + point(east, north) / steps_per_radius)
      gap = (point_at(place) - at).length()
      if gap < best_gap and lie_alike(point_at(place), at, city) { (best, best_gap) = (place, gap) }
    }
  }

  best
}

fn lie_alike(a: Point, b: Point, city: City) -> Bool {
  sand.is_on_plate(a) == sand.is_on_plate(b)
    and city.sites().all(site => site.footprint.contains(a) == site.footprint.contains(b))
}

// Each coordinate is cut toward zero, to a whole number of steps.
fn truncated(at: Point) -> Place { (in_steps(at.x), in_steps(at.y)) }

pub fn point_at(place: Place) -> Point { point(F64(place.0), F64(place.1)) / steps_per_radius }

fn in_steps(length: F64) -> i16 {
  claim if length.abs() <= 1.1 {
    (F64(result) / steps_per_radius - length).abs() <= 0.000101
  } else {
    (F64(result) / steps_per_radius).abs() >= 1.05
  }

  i16((length * steps_per_radius).to_int_clamped(-20000, 20000))
}

pub fn grains_at(places: [Place], fate: Fate) -> List<Grain> {
  places.map(place => grain_at(place, fate))
}

// An older save may have a grain that was stored just across the rim, so that is nudged back.
fn grain_at(place: Place, fate: Fate) -> Grain {
  at = point_at(place)
  match fate {
    :loose if not sand.is_on_plate(at) => Grain { at: at * 0.9997, fate }
    :spilled if sand.is_on_plate(at) => Grain { at: at * 1.0003, fate }
    else => Grain { at, fate }
  }
}

// So truncating is never the reason that a save is refused.
pub proof fn saved_grain_keeps_its_side_of_the_rim(at: Point, city: City) {
  spec place = place_of(at, city)
  claim if sand.is_on_plate(at) { sand.is_on_plate(grain_at(place, :loose).at) }
  claim if not sand.is_on_plate(at) { not sand.is_on_plate(grain_at(place, :spilled).at) }

  x = F64(in_steps(at.x)) / steps_per_radius
  y = F64(in_steps(at.y)) / steps_per_radius
  prove identical(at.length_squared(), at.x * at.x + at.y * at.y)
  if at.x.abs() <= 1.1 and at.y.abs() <= 1.1 {
    nudge_is_enough(at.x, at.y, x, y)
  } else {
    far_is_off(at.x, at.y)
    far_is_off(x, y)
  }
}
