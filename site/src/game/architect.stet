// The architect looks for a good next few strokes, by rehearsing them on a pinch of the sand.
import random
import ../plate/figure { Figure }
import ../plate/hopping
import ../plate/rim { Notch }
import ./cities { Building, Site }
import ./footprint { Footprint }
import ./game { Game }
import ./sand { Grain }

pub const stroke_ticks = 60

const pinch_size = 160
const notch_spacing = 4
const strokes_ahead = 4
const rehearsals_kept = 5

// A pinch is only a sample, so a rehearsal has to overfill a footprint a little to be trusted.
const surely_full = 1.1

// Set the clamps, and then bow at each notch in turn for `stroke_ticks`.
pub data Advice { clamps: List<Notch>, notches: List<Notch>, toward: Building }

// What's left to do after a stroke. `path` is where the bow was at each of its ticks.
pub fn Advice.after(self, path: [Notch]) -> Advice? {
  spec on_mark = path.count(notch => @notches.first() is some(mark) and rim.gap(notch, mark) <= 1)

  // The rest was only rehearsed for sand that has had about a second of the first mark's figure.
  claim if result is some(rest) {
    stroke_ticks / 2 <= path.size <= stroke_ticks * 2
      and on_mark > path.size / 2
      and not rest.notches.is_empty()
      and rest.notches == @notches[1..]
      and rest.clamps == @clamps
      and rest.toward == @toward
  }

  claim if @notches.size > 1 and path.size == stroke_ticks and on_mark == path.size {
    result is not none
  }

  if @notches.size < 2 { return none }
  if not (stroke_ticks / 2 <= path.size <= stroke_ticks * 2) { return none }
  if path.count(notch => rim.gap(notch, @notches[0]) <= 1) <= path.size / 2 { return none }
  Advice { ..self, notches: @notches[1..] }
}

data Rehearsal { advice: Advice, pinch: List<Grain>, fullness: F64 = 0.0, merit: F64 = 0.0 }

// What stays the same through every rehearsal.
data Studio { sites: List<Site>, walls: List<Footprint>, loose: F64, spare: F64, tick: Int }

// Returns none if no building is free to rise, if the city can no longer be finished, or if the
// best idea would lose it.
pub fn advise(game: Game, clamps: [Notch]) -> Advice? {
  claim if result is some(advice) { is_among(advice.toward, game.unheld()) }

  if game.unheld().is_empty() or game.spare() < 0 { return none }
  var advice = best_idea(game, clamps)
  advice.notches.truncate(safe_strokes(game, advice))
  if advice.notches.is_empty() { none } else { advice }
}

spec fn is_among(building: Building, sites: [Site]) -> Bool {
  any site in sites { site.building == building }
}

// A pinch can miss a small spill, so this plays the advice with all the sand. It stops at a
// building that rises, since that changes the plate.
fn safe_strokes(take game: Game, advice: Advice) -> Size {
  for made, notch in advice.notches {
    if advice.clamps.has(notch) { panic("the architect only rehearses clear of the clamps") }
    game.shake(game.figure(notch, advice.clamps), stroke_ticks)
    if game.spare() < 0 { return made }
    if not game.settle().is_empty() { return made + 1 }
  }

  advice.notches.size
}

fn best_idea(game: Game, clamps: [Notch]) -> Advice {
  claim is_among(result.toward, game.unheld())

  as_it_is = best_rehearsal(game, clamps)
  if as_it_is.fullness >= surely_full { return as_it_is.advice }

  // The place that's tried depends on the time, so the architect can't get stuck in a rut.
  other_clamps: List<Notch> = [rim.notch_toward(hopping.luck(0, game.ticks))]
  changed = best_rehearsal(game, other_clamps)
  if changed.merit > as_it_is.merit { changed.advice } else { as_it_is.advice }
}

fn best_rehearsal(game: Game, clamps: [Notch]) -> Rehearsal {
  claim is_among(result.advice.toward, game.unheld())

  studio = Studio {
    sites: game.unheld(),
    walls: game.walls(),
    loose: F64(game.tally().loose),
    spare: F64(game.spare()),
    tick: game.ticks,
  }

  var choices = List<(Notch, Figure)>()
  for notch in notch_spacing / 2..rim.notch_count by notch_spacing {
    if rim.is_clear(notch, clamps) { choices.push((notch, game.figure(notch, clamps))) }
  }

  nothing_yet = Advice { clamps, notches: [], toward: studio.sites[0].building }
  var kept: List<Rehearsal> = [Rehearsal { advice: nothing_yet, pinch: pinch_of(game), merit: 0.0 }]
  for _ in 0..strokes_ahead {
    invariant every rehearsal in kept { is_among(rehearsal.advice.toward, studio.sites) }

    var longer = List<Rehearsal>()
    for rehearsal in kept {
      for (notch, figure) in choices { longer.push(studio.extended(rehearsal, notch, figure)) }
    }

    kept = most_promising(longer)
    if kept[0].fullness >= surely_full { break }
  }

  kept[0]
}

// A different pinch is taken each time, so one that misleads isn't trusted twice.
fn pinch_of(game: Game) -> List<Grain> {
  loose = game.grains.filter(grain => grain.fate is :loose)
  var rng = random.new(game.ticks)
  rng.sample(loose, pinch_size)
}

fn Studio.extended(self, earlier: Rehearsal, notch: Notch, figure: Figure) -> Rehearsal {
  claim result.advice.toward == earlier.advice.toward or is_among(result.advice.toward, @sites)

  var pinch = earlier.pinch
  start = @tick + earlier.advice.notches.size * stroke_ticks
  for tick in start..start + stroke_ticks { sand.shake(edit pinch, figure, @walls, tick) }

  grains_each = @loose / F64(pinch_size)
  var toward = earlier.advice.toward, fullness = 0.0, best_promise = 0.0
  for site in @sites {
    share_each = grains_each / F64(site.building.grains)
    filled = F64(sand.lying_on(pinch, site.footprint)) * share_each
    promise = min(filled, 1.4) + 0.3 * lying_near(pinch, site.footprint) * share_each
    if promise > best_promise {
      (toward, fullness, best_promise) = (site.building, filled, promise)
    }
  }

  waste = F64(sand.tally(pinch).spilled) * grains_each / (@spare + 1.0)
  advice = Advice { ..earlier.advice, notches: earlier.advice.notches + [notch], toward }
  Rehearsal { advice, pinch, fullness, merit: best_promise - 3.0 * waste }
}

// Counts the loose grains, each for less the further it has to go.
fn lying_near(grains: [Grain], footprint: Footprint) -> F64 {
  grains.sum(grain => {
    distance = (grain.at - footprint.center).length() / 0.25
    if grain.fate is :loose { 1.0 / (1.0 + distance * distance) } else { 0.0 }
  })
}

// Keeps the best few, and only one that ends on each note, so that they aren't all alike.
fn most_promising(take rehearsals: List<Rehearsal>) -> List<Rehearsal> {
  claim every chosen in result {
    any one in old rehearsals { one.advice.toward == chosen.advice.toward }
  }

  rehearsals.sort_with((a, b) => a.merit > b.merit)
  var kept = List<Rehearsal>()
  for rehearsal in take rehearsals {
    is_new = kept.all(other => other.last_note() != rehearsal.last_note())
    if is_new and kept.size < rehearsals_kept { kept.push(rehearsal) }
  }

  kept
}

fn Rehearsal.last_note(self) -> rim.Note? {
  @advice.notches.last().map(notch => rim.note_at(notch))
}
