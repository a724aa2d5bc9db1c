import ../geometry { point }

test "pointing at a notch finds that notch, from near or far" (notch: Notch) {
  expect notch_toward(place_of(notch) * each(0.1, 1.0, 3.0)) == notch
}

expect notch_toward(point(0.0, -1.0)) == Note.halo.middle()
expect note_at(notch_toward(point(0.0, 1.0))) == :wheel
expect note_at(11) == :halo and note_at(12) == :star and note_at(119) == :crown
expect turned(119, 2) == 1 and turned(0, -1) == 119
expect gap(118, 1) == 3 and gap(10, 70) == 60
