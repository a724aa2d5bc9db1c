// One city as it's being built: its sand, its buildings and its holds.
import ../plate/figure { Figure }
import ../plate/rim { Notch }
import ../plate/vibration { Load, Weight }
import ./cities { Building, City, Site }
import ./footprint { Footprint }
import ./sand { Grain, Tally }
import ./tools { Tools }

part lemmas/game

// What each grain of a building weighs, as a share of the plate's mass.
const built_grain_mass = 0.000025

pub type Game {
  pub readonly city: City,
  pub readonly grains: List<Grain>,
  // These are in the order that they rose.
  pub readonly raised: List<Building> = [],
  // The player is keeping these from rising.
  pub readonly held: List<Building> = [],
  // How long the plate has been bowed for.
  pub readonly ticks: Size = 0,
  pub readonly strokes: Size = 0,
}
  // No grain is ever made or lost.
  claim @grains.size == @city.sand
  // A building that stands has exactly the sand that it needed, and no other has any.
  claim every building: Building {
    sand.built_into(@grains, building) == if @raised.has(building) { building.grains } else { 0 }
  }
  // Loose sand is on the plate, spilled sand is off it, and built sand is under its own building.
  claim every grain in @grains { grain.is_in_place(@city) }
  // Only what's on the plan is ever raised, and nothing is raised twice.
  claim every building in @raised { @city.has(building) }
  claim every building: Building { @raised.count(other => other == building) <= 1 }
  // A held building is on the plan, and never stands.
  claim every building in @held { @city.has(building) and not @raised.has(building) }

pub fn Game.new(city: City) -> Game {
  claim result.city == city and result.raised.is_empty() and result.held.is_empty()
  claim every grain in result.grains { grain.fate == :loose }

  // The prover can't follow the spiral's sines, so this is checked as it runs.
  grains = sand.poured(city.sand)
  if grains.any(grain => not sand.is_on_plate(grain.at)) { panic("sand was poured over the rim") }
  Game { city, grains }
}

// Returns none unless every grain and every building is accounted for.
pub fn Game.restored(
  city: City,
  take grains: List<Grain>,
  raised: [Building],
  ticks: Size,
  strokes: Size,
  held: [Building] = [],
) -> Game? {
  is_accounted_for = grains.size == city.sand and Building.all.all(building => {
    built = grains.count(grain => grain.fate == :built(building))
    built == if raised.has(building) { building.grains } else { 0 }
  })

  is_as_planned = raised.all(building => city.has(building))
    and Building.all.all(building => raised.count(other => other == building) <= 1)
  is_in_place = grains.all(grain => grain.is_in_place(city))
  if is_accounted_for and is_as_planned and is_in_place {
    Game { city, grains, raised, held: unraised_among(held, city, raised), ticks, strokes }
  } else {
    none
  }
}

// Restoring never refuses or alters a game that could really be played.
pub proof fn every_game_is_restored(game: Game) {
  claim Game.restored(
    game.city,
    game.grains,
    game.raised,
    game.ticks,
    game.strokes,
    held: game.held,
  ) is some(back) and identical(back, game)
}

fn unraised_among(buildings: [Building], city: City, raised: [Building]) -> List<Building> {
  claim every building: Building {
    result.has(building)
      == (buildings.has(building) and city.has(building) and not raised.has(building))
  }

  buildings.filter(building => city.has(building) and not raised.has(building))
}

// These take the place of any that were held. Nothing rises, since the bow may be down.
pub fn Game.set_holds(edit self, buildings: [Building]) {
  claim identical(self, Game { ..old self, held: @held })
  claim every building: Building {
    @held.has(building)
      == (buildings.has(building) and @city.has(building) and not @raised.has(building))
  }

  @held = unraised_among(buildings, @city, @raised)
}

pub fn Game.tally(self) -> Tally {
  claim result.loose + result.built + result.spilled == @city.sand
  claim result.loose == @grains.count(grain => grain.fate == :loose)
  claim result.spilled == @grains.count(grain => grain.fate == :spilled)

  sand.tally(@grains)
}

pub fn Game.standing(self) -> List<Site> { sites_among(@city.sites(), @raised) }

fn sites_among(sites: [Site], buildings: [Building]) -> List<Site> {
  sites.filter(site => buildings.has(site.building))
}

pub fn Game.waiting(self) -> List<Site> {
  @city.sites().filter(site => not @raised.has(site.building))
}

// The sites that could rise next.
pub fn Game.unheld(self) -> List<Site> {
  claim every site in result {
    not @raised.has(site.building) and not @held.has(site.building)
  }

  @waiting().filter(site => not @held.has(site.building))
}

// How one site stands. `lying` is how many loose grains are on its footprint.
pub data Progress { site: Site, is_raised: Bool, is_held: Bool, lying: Size }

pub fn Progress.has_enough(self) -> Bool { not @is_raised and @lying >= @site.building.grains }

// Whether it would rise if the bow lifted now.
pub fn Progress.is_ready(self) -> Bool { @has_enough() and not @is_held }

pub fn Progress.share(self) -> F64 {
  if @is_raised { 1.0 } else { min(F64(@lying) / F64(@site.building.grains), 1.0) }
}

pub fn Game.progress(self) -> List<Progress> {
  claim result.size == @city.sites().size
  claim every i, site in @city.sites() {
    identical(result[i].site, site)
      and result[i].is_raised == @raised.has(site.building)
      and result[i].is_held == @held.has(site.building)
      and result[i].lying == @grains.count(grain => grain.lies_on(site.footprint))
  }

  @city.sites().map(site => {
    lying = sand.lying_on(@grains, site.footprint)
    Progress {
      site,
      is_raised: @raised.has(site.building),
      is_held: @held.has(site.building),
      lying,
    }
  })
}

pub fn Game.walls(self) -> List<Footprint> { @standing().map(site => site.footprint) }

pub fn Game.is_finished(self) -> Bool {
  claim result == every site in @city.sites() { @raised.has(site.building) }

  @waiting().is_empty()
}

// How many more grains can be spilled. Below zero, there are too few left to finish the city.
pub fn Game.spare(self) -> Int {
  // Only spilling can lose a city. What has been built, and in what order, makes no difference.
  claim result
    == @city.sand - needed_by(@city.sites()) - @grains.count(grain => grain.fate == :spilled)

  proof built_sand_is_on_the_plan(@city, @grains)
  proof needs_split(@city.sites(), @raised, @grains)
  @tally().loose - @waiting().sum(site => site.building.grains)
}

spec fn needed_by(sites: [Site]) -> Int { sites.sum(site => site.building.grains) }

pub fn Game.load(self, clamps: [Notch]) -> Load {
  claim is_permutation(result.clamps, clamps)

  // Each building that stands weighs on the middle of its footprint, and nothing else does.
  spec built = @city.sites().filter(site => @raised.has(site.building))
  claim result.weights.size == built.size
  claim every i, site in built {
    identical(result.weights[i].at, site.footprint.center)
      and identical(result.weights[i].mass, F64(site.building.grains) * built_grain_mass)
  }

  load_of(@city, @raised, clamps)
}

// Sums of floats depend on their order, so the load is always listed in the same one.
fn load_of(city: City, raised: [Building], clamps: [Notch]) -> Load {
  weights = sites_among(city.sites(), raised).map(site => {
    Weight { at: site.footprint.center, mass: F64(site.building.grains) * built_grain_mass }
  })

  Load { weights, clamps: clamps.sorted() }
}

pub fn Game.figure(self, bow: Notch, clamps: [Notch]) -> Figure {
  proved require not clamps.has(bow)
  claim identical(result, Figure(bow, @load(clamps)))
  claim identical(result, Setup { city: @city, raised: @raised, bow, clamps }.figure())

  Setup { city: @city, raised: @raised, bow, clamps }.figure()
}

// A figure doesn't depend on the sand, on earlier strokes, on which building rose first, or on
// which clamp was set first.
pub proof fn same_bowing_gives_same_figure(
  a: Game,
  b: Game,
  bow: Notch,
  clamps: [Notch],
  reordered: [Notch],
) {
  require a.city == b.city, is_permutation(clamps, reordered), not clamps.has(bow)
  require every building: Building { a.raised.has(building) == b.raised.has(building) }
  claim if a.figure(bow, clamps) returns figure {
    if b.figure(bow, reordered) returns other { identical(figure, other) }
  }

  same_sites_among(a.city.sites(), a.raised, b.raised)
  prove clamps.sorted() == reordered.sorted()
}

// All that a figure is made from. Unlike a game, it stays the same from one frame to the next.
pub type Setup { city: City, raised: List<Building>, bow: Notch, clamps: List<Notch> }
  claim not @clamps.has(@bow)

pub fn Game.setup(self, tools: Tools) -> Setup {
  Setup { city: @city, raised: @raised, bow: tools.bow, clamps: tools.clamps }
}

// As it would be if the tried buildings stood too.
pub fn Game.trial_setup(self, tools: Tools, tried: [Building]) -> Setup {
  Setup { ..@setup(tools), raised: @raised + tried }
}

fn Setup.figure(self) -> Figure { Figure(@bow, load_of(@city, @raised, @clamps)) }

// A figure is too slow to work out for each frame, so the page keeps one, with its setup.
pub type Bowing { setup: Setup, pub readonly figure: Figure }
  claim identical(@figure, @setup.figure())

pub fn Bowing.new(setup: Setup) -> Bowing {
  claim result.setup == setup

  Bowing { setup, figure: setup.figure() }
}

pub proof fn kept_figure_is_the_games(game: Game, tools: Tools) {
  claim if Bowing(game.setup(tools)) returns kept {
    if game.figure(tools.bow, tools.clamps) returns own { identical(kept.figure, own) }
  }
}

// `later` is any game of this city in which just the tried buildings have risen too.
pub proof fn trial_foretells_the_figure(game: Game, tried: [Building], later: Game, tools: Tools) {
  require later.city == game.city
  require every building: Building {
    later.raised.has(building) == (game.raised.has(building) or tried.has(building))
  }

  claim if Bowing(game.trial_setup(tools, tried)) returns foretold {
    if Bowing(later.setup(tools)) returns real { identical(foretold.figure, real.figure) }
  }

  same_sites_among(game.city.sites(), game.raised + tried, later.raised)
}

// This is how the page moves the sand. It panics if the page's figure is out of date.
pub fn Game.bow(edit self, tools: Tools, bowing: Bowing, ticks: Size) {
  require bowing.setup == @setup(tools)
  claim @ticks == old @ticks + ticks
  claim before Game.shake(shaken, used, _) {
    if shaken.figure(tools.bow, tools.clamps) returns own { identical(used, own) }
  }

  @shake(bowing.figure, ticks)
}

pub fn Game.shake(edit self, figure: Figure, ticks: Size) {
  claim @city == old @city and @raised == old @raised and @ticks == old @ticks + ticks
  claim @held == old @held
  claim before sand.shake(_, used, _, _) { identical(used, figure) }
  claim sand.shake.calls.size == ticks
  claim every i, grain in old @grains { grain.fate == :loose or identical(@grains[i], grain) }

  walls = @walls()
  for _ in 0..ticks {
    sand.shake(edit @grains, figure, walls, @ticks)
    @ticks += 1
  }
}

// The bow has lifted and the sand is at rest, so each unheld building that has enough of it rises.
pub fn Game.settle(edit self) -> ignorable List<Building> {
  claim @city == old @city and @ticks == old @ticks and @strokes == old @strokes + 1
  claim @raised == old @raised + result and @held == old @held

  // Nothing rises without its sand, and no unheld site that has its sand is left waiting.
  claim had_their_sand(result, @city, old @grains) and @is_settled()
  claim only_built_into(result, old @grains, @grains)

  @strokes += 1
  @raise_ready()
}

// This is settling that counts no stroke, for a building that's released while the bow is up.
pub fn Game.raise_ready(edit self) -> ignorable List<Building> {
  claim @city == old @city and @ticks == old @ticks and @strokes == old @strokes
  claim @raised == old @raised + result and @held == old @held
  claim had_their_sand(result, @city, old @grains) and @is_settled()
  claim only_built_into(result, old @grains, @grains)
  claim every building in result { not (old @raised).has(building) and not @held.has(building) }
  claim if (old self).is_settled() { result.is_empty() }

  var risen = List<Building>()
  waiting = @waiting()
  for tried, site in waiting {
    invariant only_built_into(risen, old @grains, @grains)
    invariant every earlier in waiting[..tried] {
      @raised.has(earlier.building)
        or @held.has(earlier.building)
        or not has_its_sand(earlier, @grains)
    }

    proof building_adds_no_sand(site, risen, old @grains, @grains)
    if @raise(site) { risen.push(site.building) }
  }

  risen
}

pub spec fn Game.is_settled(self) -> Bool {
  every site in @city.sites() {
    @raised.has(site.building) or @held.has(site.building) or not has_its_sand(site, @grains)
  }
}

spec fn had_their_sand(buildings: [Building], city: City, grains: [Grain]) -> Bool {
  every building in buildings {
    any site in city.sites() { site.building == building and has_its_sand(site, grains) }
  }
}

// No grain has moved, and the only ones that have changed are loose ones that these buildings took.
spec fn only_built_into(buildings: [Building], before: [Grain], after: [Grain]) -> Bool {
  after.size == before.size and every i in 0..before.size {
    identical(after[i].at, before[i].at)
      and (after[i].fate == before[i].fate
        or (before[i].fate == :loose and after[i].fate is :built(taker) and buildings.has(taker)))
  }
}

spec fn has_its_sand(site: Site, grains: [Grain]) -> Bool {
  grains.count(grain => grain.lies_on(site.footprint)) >= site.building.grains
}

fn Game.raise(edit self, site: Site) -> Bool {
  proved require any planned in @city.sites() { identical(planned, site) }
  claim result
    == (has_its_sand(site, old @grains)
      and not (old @raised).has(site.building)
      and not @held.has(site.building))
  claim @held == old @held
  claim if result { @raised == old @raised + [site.building] } else { identical(self, old self) }
  claim only_built_into([site.building], old @grains, @grains)

  if @raised.has(site.building) or @held.has(site.building) { return false }
  if sand.lying_on(@grains, site.footprint) < site.building.grains { return false }
  sand.build_in(edit @grains, site)
  @raised.push(site.building)
  true
}
