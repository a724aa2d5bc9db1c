// The inductions that a game's claims rest on.
part of game

spec fn built_on(sites: [Site], grains: [Grain]) -> Int {
  sites.sum(site => sand.built_into(grains, site.building))
}

proof fn needs_split(sites: [Site], raised: [Building], grains: [Grain]) {
  require every building: Building {
    sand.built_into(grains, building) == if raised.has(building) { building.grains } else { 0 }
  }

  claim needed_by(sites)
    == built_on(sites, grains) + needed_by(sites.filter(site => not raised.has(site.building)))

  if not sites.is_empty() { needs_split(sites[..sites.size - 1], raised, grains) }
}

proof fn built_sand_is_on_the_plan(city: City, grains: [Grain]) {
  require every grain in grains {
    if grain.fate is :built(building) { city.has(building) }
  }

  claim built_on(city.sites(), grains)
    == grains.size
      - grains.count(grain => grain.fate == :loose)
      - grains.count(grain => grain.fate == :spilled)

  if not grains.is_empty() {
    built_sand_is_on_the_plan(city, grains[..grains.size - 1])

    // No plan has a building twice, so no grain is counted twice.
    prove city.sites().all_distinct(site => site.building)
    last_grain_is_counted_once(city.sites(), grains)
  }
}

proof fn last_grain_is_counted_once(sites: [Site], grains: [Grain]) {
  require not grains.is_empty(), sites.all_distinct(site => site.building)
  claim built_on(sites, grains) - built_on(sites, grains[..grains.size - 1])
    == if any site in sites { grains[grains.size - 1].fate == :built(site.building) } {
      1
    } else {
      0
    }

  if not sites.is_empty() { last_grain_is_counted_once(sites[..sites.size - 1], grains) }
}

proof fn building_adds_no_sand(site: Site, buildings: [Building], before: [Grain], after: [Grain]) {
  require only_built_into(buildings, before, after)
  claim after.count(grain => grain.lies_on(site.footprint))
    <= before.count(grain => grain.lies_on(site.footprint))

  if not before.is_empty() {
    building_adds_no_sand(site, buildings, before[..before.size - 1], after[..after.size - 1])
  }
}

proof fn same_sites_among(sites: [Site], a: [Building], b: [Building]) {
  require every building: Building { a.has(building) == b.has(building) }
  claim identical(sites_among(sites, a), sites_among(sites, b))

  if not sites.is_empty() { same_sites_among(sites[..sites.size - 1], a, b) }
}
