// The plans of the three capitals.
import json { Json }
import ./footprint { Footprint, Shape }

// `grains` is how much sand has to rest on the footprint for the building to rise.
pub table Building | title: Str    | grains: Size | shape: Shape {
  colonnade        | "Colonnade"   | 650          | :crescent(0.3, 0.055)
  rotunda          | "Rotunda"     | 550          | :disc(0.16)
  observatory      | "Observatory" | 440          | :disc(0.125)
  harbour          | "Harbour"     | 420          | :oblong(0.18, 0.085)
  temple           | "Temple"      | 520          | :oblong(0.1, 0.145)
  theatre          | "Theatre"     | 560          | :disc(0.15)
  campanile        | "Campanile"   | 320          | :oblong(0.085, 0.085)
  gate             | "Gate"        | 350          | :oblong(0.125, 0.065)
  parliament       | "Parliament"  | 700          | :oblong(0.23, 0.115)
  aqueduct         | "Aqueduct"    | 420          | :crescent(0.28, 0.04)
}

pub Building is Json

pub data Site { building: Building, footprint: Footprint }

fn site(building: Building, distance: F64, degrees: F64) -> Site {
  Site { building, footprint: Footprint(distance, degrees, building.shape) }
}

const aubade_sites: List<Site> = [
  site(:colonnade, 0.68, 90.0),
  site(:rotunda, 0.0, 90.0),
  site(:observatory, 0.56, 195.0),
  site(:harbour, 0.82, 325.0),
]

const cantilena_sites: List<Site> = [
  site(:theatre, 0.42, 270.0),
  site(:temple, 0.42, 90.0),
  site(:campanile, 0.6, 160.0),
  site(:gate, 0.72, 215.0),
  site(:aqueduct, 0.76, 40.0),
  site(:harbour, 0.82, 330.0),
]

const carillon_sites: List<Site> = [
  site(:parliament, 0.08, 90.0),
  site(:colonnade, 0.4, 270.0),
  site(:gate, 0.76, 270.0),
  site(:temple, 0.6, 15.0),
  site(:theatre, 0.62, 205.0),
  site(:observatory, 0.66, 140.0),
  site(:campanile, 0.68, 65.0),
  site(:harbour, 0.82, 325.0),
]

// `sand` is how many grains are poured on the plate.
pub table City | title: Str  | sand: Size {
  aubade       | "Aubade"    | 6000
  cantilena    | "Cantilena" | 6000
  carillon     | "Carillon"  | 7000
}

pub City is Json

pub fn City.sites(self) -> [Site] {
  match self {
    :aubade => aubade_sites
    :cantilena => cantilena_sites
    :carillon => carillon_sites
  }
}

pub fn City.has(self, building: Building) -> Bool {
  @sites().any(site => site.building == building)
}

pub fn City.next(self) -> City? { City.all.get(Int(self) + 1) }
