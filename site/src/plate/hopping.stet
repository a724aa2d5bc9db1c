// How one grain moves on the shaking plate. It's thrown about where the plate shakes hard, and on
// the whole it travels toward the nearest still line. Distances are for one tick.
import ../geometry { Point, point }
import ./figure { Figure }

pub const ticks_per_second = 60

const drift = 0.0075
const scatter = 0.02

// Grains on a still line are jostled by their neighbors, so a heap slowly spreads along the line.
const jostle = 0.0055

// Where grain number `grain` lands, after the hop that it makes at `tick`.
pub fn landing(from: Point, figure: Figure, grain: Int, tick: Int) -> Point {
  reading = figure.read_at(from)
  swing = reading.swing / (reading.swing.abs() + 0.25)
  uphill = reading.slope / (reading.slope.length() + 0.5)
  from - uphill * (drift * swing) + luck(grain, tick) * (jostle + scatter * swing * swing)
}

// A point in the square from -1 to 1, which looks random. It's a hash, so a stroke that's played
// again moves every grain just as it did before.
pub fn luck(grain: Int, tick: Int) -> Point {
  var bits = (u32.wrap(grain) *% 0x9e3779b1) ^ (u32.wrap(tick) *% 0x85ebca77)
  bits = (bits ^ (bits >> 16)) *% 0x7feb352d
  bits = (bits ^ (bits >> 15)) *% 0x846ca68b
  bits = bits ^ (bits >> 16)
  point(F64(bits >> 16), F64(bits & 0xffff)) / 32767.5 - 1.0
}
