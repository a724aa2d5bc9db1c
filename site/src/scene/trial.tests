import ../plate/figure { Figure }
import ../plate/rim { Notch }
import ../plate/vibration { Load }

test "the Halo's pieces join into one ring" {
  [ring] = joined(Figure(6, Load {}).still_lines()) else panic("there isn't just one line")
  expect meet(ring[0], ring[ring.size - 1])
}

test "joining keeps every piece, and adds none" (bow: Notch) {
  pieces = Figure(bow, Load {}).still_lines()
  lines = joined(pieces)
  expect lines.sum(line => line.size - 1) == pieces.size
  length =
    lines.sum(line => List.filled_by(line.size - 1, i => (line[i + 1] - line[i]).length()).sum())
  expect length.is_near(pieces.sum(piece => (piece.to - piece.from).length()), 1e-5)
}
