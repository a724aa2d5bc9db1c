// The grains, and the only two things that can happen to them: being shaken and being built in.
import json { Json }
import ../geometry { Point, polar }
import ../plate/figure { Figure }
import ../plate/hopping
import ./cities { Building, City, Site }
import ./footprint { Footprint }

pub type Fate = loose | built(Building) | spilled

pub Fate is Json

// A grain that's no longer loose keeps the place where it was built in, or went over the rim.
pub data Grain { at: Point, fate: Fate = :loose }

pub fn is_on_plate(at: Point) -> Bool { at.length_squared() <= 1.0 }

pub fn Grain.is_in_place(self, city: City) -> Bool {
  match @fate {
    :loose => is_on_plate(@at)
    :spilled => not is_on_plate(@at)
    :built(building) => {
      city.sites().any(site => site.building == building and site.footprint.contains(@at))
    }
  }
}

pub data Tally { loose: Size, built: Size, spilled: Size }

const poured_radius = 0.9
const golden_angle = 2.399963229728653

// A sunflower's spiral covers a disc evenly, and a little luck hides the spiral.
pub fn poured(count: Size) -> List<Grain> {
  claim result.size == count
  claim every grain in result { grain.fate == :loose }

  List.filled_by(count, number => {
    radius = poured_radius * (F64(number) / F64(count)).sqrt()
    Grain { at: polar(radius, F64(number) * golden_angle) + hopping.luck(number, -1) * 0.02 }
  })
}

pub fn tally(grains: [Grain]) -> Tally {
  claim result.loose + result.built + result.spilled == grains.size
  claim result.loose == grains.count(grain => grain.fate == :loose)
  claim result.spilled == grains.count(grain => grain.fate == :spilled)

  var loose = 0, built = 0, spilled = 0
  for grain in grains {
    match grain.fate {
      :loose => loose += 1
      :built(_) => built += 1
      :spilled => spilled += 1
    }
  }

  Tally { loose, built, spilled }
}

pub fn Grain.lies_on(self, footprint: Footprint) -> Bool {
  @fate is :loose and footprint.contains(@at)
}

pub fn lying_on(grains: [Grain], footprint: Footprint) -> Size {
  grains.count(grain => grain.lies_on(footprint))
}

pub spec fn built_into(grains: [Grain], building: Building) -> Int {
  grains.count(grain => grain.fate == :built(building))
}

// Every loose grain makes one hop. `walls` are the footprints of the buildings that stand.
pub fn shake(edit grains: List<Grain>, figure: Figure, walls: [Footprint], tick: Int) {
  claim grains.size == old grains.size
  claim every i in 0..grains.size {
    if (old grains)[i].fate == :loose {
      grains[i].fate == if grains[i].at.length_squared() <= 1.0 { Fate.loose } else { Fate.spilled }
    } else {
      identical(grains[i], (old grains)[i])
    }
  }

  claim every building: Building {
    built_into(grains, building) == built_into(old grains, building)
  }

  for number in 0..grains.size {
    if grains[number].fate is not :loose { continue }
    at = outside(walls, hopping.landing(grains[number].at, figure, number, tick), number)
    grains[number] = Grain { at, fate: if is_on_plate(at) { :loose } else { :spilled } }
  }
}

// Some grains bounce further off a wall than others, so the sand banks up against it.
fn outside(walls: [Footprint], at: Point, number: Int) -> Point {
  for wall in walls {
    if wall.contains(at) { return wall.pushed_out(at, 0.002 * F64(1 + number % 10)) }
  }

  at
}

// Takes just the grains that a building needs from its footprint.
pub fn build_in(edit grains: List<Grain>, site: Site) {
  require lying_on(grains, site.footprint) >= site.building.grains
  claim grains.size == old grains.size
  claim every i in 0..grains.size {
    identical(grains[i], (old grains)[i])
      or ((old grains)[i].lies_on(site.footprint) and grains[i].fate == :built(site.building))
  }

  claim every i in 0..grains.size { identical(grains[i].at, (old grains)[i].at) }
  claim every building: Building {
    built_into(grains, building) - built_into(old grains, building)
      == if building == site.building { building.grains } else { 0 }
  }

  var wanted: Int = site.building.grains
  for number in 0..grains.size {
    invariant 0 <= wanted <= lying_on(grains[number..], site.footprint)
    invariant every building: Building {
      built_into(grains, building) - built_into(old grains, building)
        == if building == site.building { building.grains - wanted } else { 0 }
    }

    if wanted > 0 and grains[number].lies_on(site.footprint) {
      grains[number].fate = :built(site.building)
      wanted -= 1
    }
  }
}
