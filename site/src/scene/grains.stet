// The sand, on the plate and on the table.
import browser
import ../game/cities { Site }
import ../game/sand { Grain }
import ../geometry { lifted, polar }
import ../plate/figure { Figure }
import ../plate/hopping { luck }
import ./desk
import ./painter { Painter }

const grain_width = 0.0052
const highest_leap = 0.07
const leaps_per_second = 4.5
const colors = ["#f7dfa5", "#e9c47c", "#fff1cd", "#d9ad62"]

// Each grain leaps in its own time, and as high as the plate under it throws it.
pub fn draw_loose(painter: Painter, grains: [Grain], figure: Figure, ringing: F64, clock: F64) {
  // Changing the pen's color is slow, so the grains of each color are drawn together.
  for first, color in colors {
    painter.pen.fill_style = color
    for number in first..grains.size by colors.size {
      grain = grains[number]
      if grain.fate is not :loose { continue }
      beats = clock * leaps_per_second + F64(number) * 0.377
      flight = beats - beats.floor()
      throw = min(figure.read_at(grain.at).swing.abs(), 1.0) * ringing
      height = highest_leap * throw * 4.0 * flight * (1.0 - flight)
      painter.speck(lifted(grain.at, height), grain_width)
    }
  }
}

// While a building rises, the grains that it's made of whirl up round it and fade into the card.
pub fn draw_whirl(painter: Painter, grains: [Grain], site: Site, growth: F64) {
  center = site.footprint.center
  painter.pen.fill_style = "rgb(255 226 160 / {1.0 - growth.powi(3)})"
  for number, grain in grains {
    if grain.fate != :built(site.building) { continue }
    eagerness = luck(number, 2) + 1.0
    offset =
      (grain.at - center).rotate(polar(1.0 + 0.2 * growth, growth * (1.0 + 2.0 * eagerness.x)))
    painter.speck(lifted(center + offset, growth * 0.19 * eagerness.y), grain_width)
  }
}

// A spilled grain has bounced a little way from where it left the rim.
pub fn draw_spilled(painter: Painter, grains: [Grain]) {
  painter.pen.fill_style = "#a4621f"
  for number, grain in grains {
    if grain.fate is not :spilled { continue }
    at = grain.at * 1.12 + (luck(number, 0) + luck(number, 1)) * 0.03
    painter.speck(lifted(at, desk.height), grain_width)
  }
}
