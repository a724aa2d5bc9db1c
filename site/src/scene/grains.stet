// The sand, on the plate and on the table.
import browser
import ../game/sand { Grain }
import ../geometry { lifted }
import ../plate/hopping { luck }
import ./desk
import ./painter { Painter }

const grain_width = 0.0052
const colors = ["#f7dfa5", "#e9c47c", "#fff1cd", "#d9ad62"]

pub fn draw_loose(painter: Painter, grains: [Grain]) {
  // Changing the pen's color is slow, so the grains of each color are drawn together.
  for first, color in colors {
    painter.pen.fill_style = color
    for number in first..grains.size by colors.size {
      grain = grains[number]
      if grain.fate is :loose { painter.speck(lifted(grain.at, 0.0), grain_width) }
    }
  }
}

// A spilled grain has bounced a little way from where it left the rim.
pub fn draw_spilled(painter: Painter, grains: [Grain]) {
  painter.pen.fill_style = "#a4621f"
  for number, grain in grains {
    if grain.fate is not :spilled { continue }
    at = grain.at * 1.09 + (luck(number, 0) + luck(number, 1)) * 0.03
    painter.speck(lifted(at, desk.height), grain_width)
  }
}
