// The sand, on the plate and on the table.
import browser
import ../game/sand { Grain }
import ../geometry { lifted }
import ../plate/figure { Figure }
import ../plate/hopping { luck }
import ./desk
import ./painter { Painter }

const grain_width = 0.0052
const highest_leap = 0.07
const leaps_per_second = 4.5
const colors = ["#f7dfa5", "#e9c47c", "#fff1cd", "#d9ad62"]

// Each grain leaps in its own time, and as high as the plate under it throws it.
pub fn draw_loose(painter: Painter, grains: [Grain], figure: Figure, ringing: F64, clock: F64) {
  // Changing the pen's color is slow, so the grains of each color are drawn together.
  for first, color in colors {
    painter.pen.fill_style = color
    for number in first..grains.size by colors.size {
      grain = grains[number]
      if grain.fate is not :loose { continue }
      beats = clock * leaps_per_second + F64(number) * 0.377
      flight = beats - beats.floor()
      throw = min(figure.read_at(grain.at).swing.abs(), 1.0) * ringing
      height = highest_leap * throw * 4.0 * flight * (1.0 - flight)
      painter.speck(lifted(grain.at, height), grain_width)
    }
  }
}

// A spilled grain has bounced a little way from where it left the rim.
pub fn draw_spilled(painter: Painter, grains: [Grain]) {
  painter.pen.fill_style = "#a4621f"
  for number, grain in grains {
    if grain.fate is not :spilled { continue }
    at = grain.at * 1.12 + (luck(number, 0) + luck(number, 1)) * 0.03
    painter.speck(lifted(at, desk.height), grain_width)
  }
}
