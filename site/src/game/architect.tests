import ../geometry { point, polar }
import ../helpers { after_strokes, play_stroke, solution_of }
import ./cities { City }

// Follows one piece of advice, until a building rises and so puts the rest of it out of date.
fn follow(edit game: Game, advice: Advice) {
  for notch in advice.notches {
    expect rim.is_clear(notch, advice.clamps)
    if not play_stroke(edit game, notch, stroke_ticks, clamps: advice.clamps).is_empty() { return }
  }
}

fn follow_to_the_end(edit game: Game, take clamps: List<Notch>) {
  for _ in 0..40 {
    advice = advise(game, clamps) else return
    follow(edit game, advice)
    clamps = advice.clamps
  }
}

// Nothing here is left to chance, and a player can make each of these strokes. So one success shows
// that a city can be finished.
test "every city can be finished with the sand provided" {
  set_time_limit(5m)
  var game = Game(each(City.all))
  follow_to_the_end(edit game, [])
  expect game.raised.size == game.city.sites().size
  expect game.tally().built == game.city.sites().sum(site => site.building.grains)
  expect advise(game, []) is none
}

test "the architect can finish a city that someone else has muddled" {
  set_time_limit(5m)
  var game = Game(each(City.all))
  clamps: List<Notch> = [20, 71]
  for notch in [115, 33, 90, 8, 60, 101] { play_stroke(edit game, notch, 45, clamps: clamps) }
  follow_to_the_end(edit game, clamps)
  expect game.is_finished()
}

// A few strays at the brink are seldom in the pinch that's rehearsed.
test "no advice loses a city, however little is to spare" {
  set_time_limit(5m)
  (city, spare, strays) = (each(City.all), each(0, 3, 10, 30), each(0, 10, 40))
  var grains = sand.poured(city.sites().sum(site => site.building.grains) + spare)
  for number in 0..strays { grains[number].at = polar(0.999, F64(number)) }
  grains.grow_by(city.sand - grains.size, Grain { at: point(1.01, 0.0), fate: :spilled })
  var game = Game.restored(city, grains, [], 1, 1) else panic("it was refused")
  advice = advise(game, []) else return
  follow(edit game, advice)
  expect game.spare() >= 0 and not advice.notches.is_empty()
}

test "each city has a written solution, which doesn't depend on the architect" {
  city = each(City.all)
  expect after_strokes(city, solution_of(city), 60).is_finished()
}

test "the architect works only toward unheld buildings, and has no advice once they stand" {
  set_time_limit(5m)
  var game = Game(each(City.all))
  held = game.city.sites()[..each(1, 3)].map(site => site.building)
  game.set_holds(held)
  var clamps = List<Notch>()
  for _ in 0..40 {
    advice = advise(game, clamps) else break
    expect not held.has(advice.toward)
    follow(edit game, advice)
    clamps = advice.clamps
  }

  expect game.waiting().map(site => site.building) == held and advise(game, clamps) is none
}
