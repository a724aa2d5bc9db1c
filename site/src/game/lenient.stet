// Both stored forms of a game keep clamps as numbers and holds as names, and not as Notches and
// Buildings. That way, one that means nothing is left out, and doesn't make the whole form
// unreadable.
import ../plate/rim { Notch }
import ./cities { Building }
import ./tools

pub fn numbers_of(clamps: [Notch]) -> List<Int> { clamps.map(notch => Int(notch)) }

// There are none unless they could all be set.
pub fn clamps_numbered(numbers: [Int]) -> List<Notch> {
  if numbers.any(number => Notch.of(number) is none) { return [] }
  notches = numbers.map(number => Notch(number))
  if tools.can_be_set(notches) { notches } else { [] }
}

pub fn names_of(buildings: [Building]) -> List<Text> {
  buildings.map(building => "{building.name}")
}

pub fn buildings_named(names: [Text]) -> List<Building> {
  claim every building: Building { result.has(building) == names.has(building.name) }

  names.filter_map(name => Building.from_name(name))
}
