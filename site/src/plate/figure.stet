// A figure is a map of the plate's vibration, which is quick to read at thousands of grains.
import ../geometry { Point, mix, point }
import ./rim { Notch }
import ./vibration { Load, Vibration }

// The map is a square grid that just covers the plate.
const cells = 56
const corners = cells + 1
const cell_size: F64 = 2.0 / F64(cells)

// Swings are scaled so that their mean square over the plate is 1, as though the player always
// bowed just hard enough.
pub type Figure { swings: List<F64> }

pub fn Figure.new(bow: Notch, load: Load) -> Figure {
  // A bow on a clamp moves nothing, and so has no figure.
  proved require not load.clamps.has(bow)

  motion = Vibration(bow, load)
  var swings = List<F64>(), squares = 0.0, count = 0.0
  for row in 0..corners {
    for column in 0..corners {
      at = corner(column, row)
      swing = if at.length() < 1.0 + 2.0 * cell_size { motion.swing_at(at) } else { 0.0 }
      swings.push(swing)
      if at.length() <= 1.0 {
        squares += swing * swing
        count += 1.0
      }
    }
  }

  size = (squares / count).sqrt()
  Figure { swings: swings.map(swing => swing / size) }
}

fn corner(column: Int, row: Int) -> Point { point(F64(column), F64(row)) * cell_size - 1.0 }

// The swing at a point, and the direction in which it grows.
pub data Reading { swing: F64, slope: Point }

pub fn Figure.read_at(self, at: Point) -> Reading {
  (x, y) = ((at.x + 1.0) / cell_size, (at.y + 1.0) / cell_size)
  (column, row) = (x.to_int_clamped(0, cells - 1), y.to_int_clamped(0, cells - 1))
  (across, up) = (x - F64(column), y - F64(row))
  first = row * corners + column
  (southwest, southeast) = (@swings[first], @swings[first + 1])
  (northwest, northeast) = (@swings[first + corners], @swings[first + corners + 1])
  (south, north) = (mix(southwest, southeast, across), mix(northwest, northeast, across))
  eastward = mix(southeast - southwest, northeast - northwest, up)
  Reading {
    swing: mix(south, north, up),
    slope: point(eastward / cell_size, (north - south) / cell_size),
  }
}

pub data Segment { from: Point, to: Point }

// The lines along which the plate doesn't move, in short pieces.
pub fn Figure.still_lines(self) -> List<Segment> {
  var segments = List<Segment>()
  for row in 0..cells {
    for column in 0..cells {
      ends = @crossings(column, row)
      for i in 1..ends.size by 2 {
        (from, to) = (ends[i - 1], ends[i])
        if from.length() <= 1.0 and to.length() <= 1.0 { segments.push(Segment { from, to }) }
      }
    }
  }

  segments
}

const round_a_cell = [(0, 0), (1, 0), (1, 1), (0, 1), (0, 0)]

// The points on a cell's sides where the swing changes sign.
fn Figure.crossings(self, column: Int, row: Int) -> List<Point> {
  var found = List<Point>()
  for side in 0..4 {
    (a, b) = (round_a_cell[side], round_a_cell[side + 1])
    first = @swings[(row + a.1) * corners + column + a.0]
    second = @swings[(row + b.1) * corners + column + b.0]
    if (first < 0.0) == (second < 0.0) { continue }
    share = first / (first - second)
    found.push(corner(column + a.0, row + a.1).mix(corner(column + b.0, row + b.1), share))
  }

  found
}
