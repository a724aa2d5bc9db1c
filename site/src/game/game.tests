import ../geometry { point }
import ../helpers { play_stroke }
import ../plate/rim { Note }

test "nothing rises from sand that has only been poured" {
  var game = Game(each(City.all))
  expect game.settle().is_empty()
}

test "the Halo raises Aubade's colonnade, once" {
  var game = Game(:aubade)
  game.shake(game.figure(Note.halo.middle(), []), 150)
  expect game.raised.is_empty()
  expect game.settle() == [Building.colonnade]
  expect game.settle().is_empty()
  expect game.tally() == Tally { loose: 5350, built: 650, spilled: 0 }
  expect game.spare() == 3940
}

test "a stroke moves the sand the same way, however it's divided into frames" {
  var whole = Game(:aubade), pieces = Game(:aubade)
  figure = whole.figure(40, [])
  whole.shake(figure, 10)
  for ticks in [1, 0, 6, 3] { pieces.shake(figure, ticks) }
  expect whole == pieces
}

test "every building warps every note's figure" {
  bare = Game(each(City.all))
  for site in bare.city.sites() {
    var game = Game {
      ..bare,
      grains: List.filled(bare.city.sand, Grain { at: site.footprint.center }),
    }

    expect game.settle() == [site.building]
    for note in Note.all {
      expect game.figure(note.middle(), []) != bare.figure(note.middle(), [])
    }
  }
}

test "it doesn't matter which clamp was set first" {
  game = Game(:aubade)
  expect game.figure(50, [10, 80]) == game.figure(50, [80, 10])
  expect game.figure(50, [10, 80]) != game.figure(50, [10])
}

test "raising the observatory first bends a line of the Star into the harbour" {
  bare = Game(:aubade)
  (observatory, harbour) = (bare.city.sites()[2].footprint, bare.city.sites()[3].footprint)
  var game = Game { ..bare, grains: List.filled(6000, Grain { at: observatory.center }) }
  expect game.settle() == [Building.observatory]
  expect not bare.figure(19, []).still_lines().any(line => harbour.contains(line.to))
  expect game.figure(19, []).still_lines().any(line => harbour.contains(line.to))
}

test "the last grain makes the difference, both to the building and to what's shown" {
  bare = Game(:aubade)
  count = each(549, 550)
  places = List.filled_by(6000, i => if i < count { point(0.0, 0.0) } else { point(0.0, -0.4) })
  var game = Game { ..bare, grains: places.map(at => Grain { at }) }
  expect game.progress()[1].has_enough() == (count == 550)
  expect game.settle().has(:rotunda) == (count == 550)
}

test "a building is restored only in a city whose plan has it" {
  gate = City.cantilena.sites()[3]
  var grains = List.filled(6000, Grain { at: gate.footprint.center })
  sand.build_in(edit grains, gate)
  expect Game.restored(:cantilena, grains, [:gate], 0, 0) is not none
  expect Game.restored(:aubade, grains, [:gate], 0, 0) is none
}

test "a whole city can rise at once, since no footprint takes another's sand" {
  city = each(City.all)
  var game = brimming(city)
  expect game.spare() == 0 and not game.is_finished()
  expect game.settle() == city.sites().map(site => site.building)
  expect game.spare() == 0 and game.is_finished()
}

// Each footprint has just the sand that it needs, and the rest is spilled.
fn brimming(city: City) -> Game {
  var grains = city.sites().flat_map(site => {
    List.filled(site.building.grains, Grain { at: site.footprint.center })
  })

  grains.grow_by(city.sand - grains.size, Grain { at: point(1.01, 0.0), fate: :spilled })
  Game { city, grains }
}

test "held buildings wait while the rest rise, and their release counts no stroke" (
  city: City,
  held: List<Building>,
) {
  plan = city.sites().map(site => site.building)
  var game = brimming(city)
  game.set_holds(held)
  expect game.settle() == plan.filter(building => not held.has(building))
  expect game.tally().loose == plan.filter(building => held.has(building)).sum(it => it.grains)
  game.set_holds([])
  expect game.raise_ready() == plan.filter(building => held.has(building))
  expect game.is_finished() and game.strokes == 1
}

test "the sand on a held footprint weighs nothing, and moves as if there were no hold" {
  var free = Game(:aubade), holding = Game(:aubade)
  holding.set_holds([:colonnade])
  for notch in [6, 40] {
    free.shake(free.figure(notch, []), 120)
    play_stroke(edit holding, notch, 120)
    expect holding.grains == free.grains
  }
}

test "a trial has the very lines that come once just those buildings have risen too" (
  city: City,
  standing: List<Building>,
  tried: List<Building>,
  bow: Notch,
  clamp: Notch?,
) {
  var tools = Tools(), game = brimming(city)
  if clamp is some(notch) { tools.set_clamp(notch) }
  tools.move_bow(bow)
  game.set_holds(Building.all.filter(building => not standing.has(building)))
  game.raise_ready()
  foretold = Bowing(game.trial_setup(tools, tried)).figure
  game.set_holds(game.held.filter(building => not tried.has(building)))
  game.raise_ready()
  expect foretold == game.figure(tools.bow, tools.clamps)
}
