import ../helpers { played, shelf_from, shelf_with }
import ./opening { loss_of, step_of }
import ./saves { SavedGame, Saves }
import ./shelf { Shelf }

fn a_step() -> Snapshot {
  var game = played()
  game.set_holds([:harbour])
  Snapshot { game, clamps: [90, 30] }
}

// A fresh Aubade with this JSON as its kept step, as it's read from the browser's storage.
fn keeping(step: Str) -> Shelf {
  saved = SavedGame { ..SavedGame(Game(:aubade)), step: RawJson.read_json(step) }
  expect saved.step is not none
  shelf_from(json.encode(Saves { games: [saved] }))
}

test "a kept step comes back with every grain just where it was, in its own city alone" {
  step = a_step()
  expect step.game.tally().spilled > 0 and step.game.tally().built > 0
  stored = keeping(step.written().text())
  expect step_of(stored, :aubade) == step and step_of(stored, :cantilena) is none
}

test "a save from before steps were kept has none" {
  text = json.encode(Saves { games: [SavedGame(a_step().game)] })
  expect not text.contains("step") and step_of(shelf_from(text), :aubade) is none
}

fn expect_to_be_dropped(step: Str) {
  stored = keeping(step)
  expect step_of(stored, :aubade) is none and loss_of(stored, :aubade) is none
}

test "a kept step that breaks a rule about sand is dropped" {
  var saved = a_step().saved()
  loose = saved.grains.find_where(grain => grain.2 == :loose) else panic("none is loose")
  built = saved.grains.find_where(grain => grain.2 is :built(_)) else panic("none is built in")
  match each(0..9) {
    0 => _ = saved.grains.remove(loose)
    1 => saved.grains.push((0.0, 0.0, :loose))
    2 => saved.grains[loose] = (1.001, 0.0, :loose)
    3 => saved.grains[loose] = (0.999, 0.0, :spilled)
    4 => saved.grains[built] = (0.0, 0.0, :built(:colonnade))
    5 => saved.grains[built].2 = :loose
    6 => saved.raised.push(:rotunda)
    7 => saved.raised.push(:colonnade)
    else => saved.raised.push(:parliament)
  }

  expect_to_be_dropped(json.encode(saved))
}

// Cantilena has as much sand as Aubade, so nothing else tells their fresh plates apart.
test "a kept step of another city is dropped" {
  expect_to_be_dropped(Snapshot { game: Game(:cantilena), clamps: [] }.written().text())
}

test "a kept step that can't be read is dropped" {
  text = a_step().written().json()
  expect_to_be_dropped(each("null", "7", `"step"`, "[]", `{}`))
  (good, bad) = each(("aubade", "atlantis"), ("colonnade", "castle"), (`"ticks":`, `"ticks":-`))
  expect_to_be_dropped(text.replace(good, bad))
}

test "a city that starts afresh doesn't get the step of its bad save" {
  var saved = keeping(a_step().written().text()).stored.games[0]
  saved.loose.truncate(5999)
  stored = shelf_with(saved)
  expect loss_of(stored, :aubade) == :unusable and step_of(stored, :aubade) is none
}

test "a kept step goes without clamps that couldn't be set, and holds that mean nothing" {
  clamps: List<Int> = each([10, 30, 50], [30, 31], [120], [-1])
  saved = SavedSnapshot {
    ..a_step().saved(),
    clamps,
    held: ["castle", "gate", "colonnade", "harbour"],
  }

  expect step_of(keeping(json.encode(saved)), :aubade) == Snapshot { ..a_step(), clamps: [] }
}

test "a building that has its sand in a kept step stands, unless it's held" {
  held: List<Text> = each([], ["rotunda"])
  grains = List.filled(6000, (0.0, 0.0, Fate.loose))
  saved = SavedSnapshot { ..a_step().saved(), grains, raised: [], held }
  step = step_of(keeping(json.encode(saved)), :aubade) else panic("it was dropped")
  expect step.game.raised.has(:rotunda) == held.is_empty()
}
