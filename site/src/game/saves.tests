import ../geometry { point, polar }
import ../helpers { played, shelf_from, shelf_with, solution_of, stroke }
import ../plate/rim { Notch }
import ./opening { clamps_of, game_of, is_finished, loss_of }
import ./revisions { keep, revision_of }
import ./sand { Fate }
import ./shelf { Shelf }
import ./tools { Tools }

fn reopened(saved: SavedGame) -> Game { game_of(shelf_with(saved), saved.city) }

test "a game comes back as it was saved, and leaves the other cities alone" {
  game = played()
  expect game.tally().spilled > 0 and game.tally().built > 0
  var saves = Saves {}
  keep(edit saves, SavedGame(Game(:aubade)), 0)
  keep(edit saves, SavedGame(game), 1)
  back = game_of(shelf_from(json.encode(saves)), :aubade)
  expect (back.tally(), back.raised, back.ticks, back.strokes)
    == (game.tally(), game.raised, 240, 2)
  for i, grain in game.grains.filter(grain => grain.fate == :loose) {
    expect (back.grains[i].at - grain.at).length() < 0.0002
  }

  expect game_of(Shelf(saves), :carillon) == Game(:carillon)
}

test "a save from before there were revisions comes back, and can be played on from" {
  text = json.encode(Saves { games: [SavedGame { ..SavedGame(played()), revision: 7 }] })
  var saves = json.decode<Saves>(text.replace(`,"revision":7`, ""))
  expect game_of(Shelf(saves), :aubade).strokes == 2 and revision_of(saves, :aubade) == 0
  expect keep(edit saves, SavedGame(Game(:aubade)), 0)
}

test "a save whose sand doesn't add up is refused" {
  var saved = SavedGame(played())
  match each(0..4) {
    0 => saved.loose.push((0, 0))
    1 => saved.spilled.clear()
    2 => saved.raised.push(:rotunda)
    else => saved.raised.push(:parliament)
  }

  expect reopened(saved) == Game(:aubade)
}

test "a save that lists a building twice is refused" {
  var saved = SavedGame(played())
  saved.raised.push(saved.raised[0])
  expect reopened(saved) == Game(:aubade)
}

test "a city is ticked as finished only if it would come back finished" {
  var saved = SavedGame(Game(:aubade))
  saved.raised = [:harbour, :rotunda, :colonnade, :observatory]
  expect not is_finished(shelf_with(saved), :aubade)
  saved.loose.truncate(6000 - 2060)
  expect City.all.filter(city => is_finished(shelf_with(saved), city)) == [City.aubade]
}

test "a save with a grain on the wrong side of the rim is refused" {
  var saved = SavedGame(played())
  match each(0..4) {
    0 => saved.loose.fill((20000, 0))
    1 => saved.loose[7] = (-7075, 7075)
    2 => saved.spilled[0] = (0, 0)
    else => saved.spilled[0] = (0, -9995)
  }

  expect reopened(saved) == Game(:aubade)
}

// Truncating carries many of these across the rim, which mustn't cost the player the city.
test "a game comes back though all its sand is within a hair of the rim" {
  radius = each(1.0, 1.0 + 1e-12, 1.00005, 0.99995)
  places = List.filled_by(6000, i => polar(radius, F64(i)))
  grains =
    places.map(at => Grain { at, fate: if sand.is_on_plate(at) { :loose } else { :spilled } })
  var game = Game.restored(:aubade, grains, [], 1, 1) else panic("it was refused")
  for _ in 0..3 {
    game = reopened(SavedGame(game))
    expect game.strokes == 1 and game.tally() == sand.tally(grains)
    expect game.grains.all(grain => grain.at.length().is_near(1.0, 0.001))
  }
}

test "an older save comes back though its grains were stored across the rim" {
  game = played()
  var saved = SavedGame(game)
  saved.loose[0] = (7072, 7071)
  saved.spilled[0] = (7071, 7071)
  expect reopened(saved).tally() == game.tally()
}

test "a rotunda that's one grain short is still one grain short when it comes back" {
  var grains = List.filled(549, Grain { at: point(0.0, 0.0) })
  grains.push(Grain { at: polar(0.16001, 1.0) })
  grains.grow_by(5450, Grain { at: point(0.0, -0.4) })
  game = Game.restored(:aubade, grains, [], 1, 1) else panic("it was refused")
  expect game.progress()[1].lying == 549
  expect reopened(SavedGame(game)).progress()[1].lying == 549
}

type Move = stroke(Notch) | clamp(Notch) | unclamp | hold(List<Building>)
type Moves = List<Move> where 1 <= it.size <= 6
type Opening = Int where 0 <= it <= 10

fn expect_to_come_back(game: Game) {
  back = reopened(SavedGame(game))
  expect (back.tally(), back.raised, back.held, back.ticks, back.strokes)
    == (game.tally(), game.raised, game.held, game.ticks, game.strokes)
  expect back.progress().map(plot => plot.lying) == game.progress().map(plot => plot.lying)
  for fate in [Fate.loose, Fate.spilled] {
    restored = back.grains.filter(grain => grain.fate == fate)
    for i, grain in game.grains.filter(grain => grain.fate == fate) {
      expect (restored[i].at - grain.at).length() < 0.0005
    }
  }
}

// In millionths of a radius, so that a hundred make one step of a saved place.
type Hair = Int where -200 <= it <= 200

// An outline includes the corners, where there's least room for a stored place. So much sand can
// only rest on a footprint that's held.
test "a game comes back though all its sand is on the footprints' edges" (city: City, hair: Hair) {
  places = city.sites().flat_map(site => site.footprint.outline(margin: F64(hair) / 1e6))
  grains = List.filled_by(city.sand, i => Grain { at: places[i % places.size] })
  game = Game.restored(city, grains, [], 1, 1, held: Building.all) else panic("it was refused")
  expect_to_come_back(game)
}

// Part of the solution is played first, so that there are buildings on the plate.
test "any play keeps sand out of the buildings, and comes back" (
  city: City,
  opening: Opening,
  moves: Moves,
) {
  set_time_limit(2m)
  var game = Game(city), tools = Tools()
  for move in solution_of(city)[..opening].map(notch => Move.stroke(notch)) + moves {
    match move {
      :stroke(notch) => {
        tools.move_bow(notch)
        game.shake(game.figure(tools.bow, tools.clamps), 60)
        expect game.progress().all(plot => not plot.is_raised or plot.lying == 0)
        game.settle()
      }
      :clamp(notch) => tools.set_clamp(notch)
      :unclamp => tools.remove_clamps()
      :hold(buildings) => {
        game.set_holds(buildings)
        game.raise_ready()
      }
    }
  }

  expect_to_come_back(game)
}

test "a city that starts afresh doesn't get the clamps of its bad save" {
  var saved = SavedGame(Game(:aubade), clamps: [30, 33])
  expect clamps_of(shelf_with(saved), :aubade) == [30, 33]
  saved.loose.truncate(5999)
  expect clamps_of(shelf_with(saved), :aubade).is_empty()
}

test "a save from before there were holds opens with none" {
  text = json.encode(Saves { games: [SavedGame { ..SavedGame(played()), held: ["rotunda"] }] })
  expect game_of(shelf_from(text), :aubade).held == [Building.rotunda]
  older = game_of(shelf_from(text.replace(`,"held":["rotunda"]`, "")), :aubade)
  expect older.held.is_empty() and older.strokes == 2
}

test "a saved hold is ignored if its building stands, or isn't in the city" {
  ignored = each("colonnade", "gate", "castle", "")
  saved = SavedGame { ..SavedGame(played()), held: [ignored, "harbour"] }
  stored = shelf_from(json.encode(Saves { games: [saved] }))
  expect game_of(stored, :aubade).held == [Building.harbour] and loss_of(stored, :aubade) is none
}

test "a building that has its sand stands when its save opens, unless it's held" {
  is_held = each(false, true)
  saved = SavedGame {
    ..SavedGame(Game(:aubade)),
    raised: [:harbour, :colonnade, :observatory],
    loose: List.filled(4490, (i16(0), i16(0))),
    held: if is_held { ["rotunda"] } else { [] },
  }

  stored = shelf_with(saved)
  expect game_of(stored, :aubade).raised.has(:rotunda) == not is_held
  expect game_of(stored, :aubade).strokes == 0 and is_finished(stored, :aubade) == not is_held
}
