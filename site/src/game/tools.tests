test "there's always room for both clamps and the bow, near where they were put" {
  var tools = Tools()
  (second, bow) = (rim.turned(118, each(-12..13)), rim.turned(118, each(-12..13)))
  tools.set_clamp(118)
  tools.set_clamp(second)
  tools.move_bow(bow)
  expect tools.clamps[0] == 118 and rim.gap(tools.clamps[1], second) <= 3
  expect rim.gap(tools.clamps[0], tools.clamps[1]) >= 3
  expect rim.gap(tools.bow, bow) <= 5
}

test "a clamp pushes the bow aside, and the bow can step back over it" {
  var tools = Tools()
  tools.set_clamp(6)
  expect tools.bow == 9
  tools.step_bow(-1)
  expect tools.bow == 3
}

test "there's no third clamp" {
  var tools = Tools()
  for notch in [20, 40, 60] { tools.set_clamp(notch) }
  expect tools.clamps == [20, 40]
  tools.remove_clamp(20)
  expect tools.clamps == [40]
}

test "any clamps that were set can be put back, wherever the bow has gone" {
  var tools = Tools()
  (second, bow) = (rim.turned(118, each(-12..13)), rim.turned(118, each(-12..13)))
  for notch in [118, second] { tools.set_clamp(notch) }
  clamps = copy tools.clamps
  tools.remove_clamps()
  tools.move_bow(bow)
  tools.place_clamps(clamps)
  expect tools.clamps == clamps and rim.gap(tools.bow, bow) <= 5
  expect clamps.all(clamp => rim.gap(tools.bow, clamp) >= 3)
}
