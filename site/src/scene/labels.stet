// The tags that say how much sand each footprint has, and the marks that say where to bow.
import browser
import ../game/game { Progress }
import ../geometry { level, lifted, point }
import ../plate/rim { Notch }
import ./painter { Painter, serif }

pub fn draw(painter: Painter, progress: [Progress]) {
  for plot in progress {
    if plot.is_raised { continue }
    edge = level(plot.site.footprint.outline(), 0.0)
    if plot.has_enough() {
      painter.outline(edge, "#9dffb055", pixels_wide: 8.0)
      painter.outline(edge, "#c9ffd3", pixels_wide: 2.0)
    }

    draw_tag(painter, plot)
  }
}

// The tag hangs below its footprint, so that it doesn't hide the sand that it counts.
fn draw_tag(painter: Painter, plot: Progress) {
  footprint = plot.site.footprint
  var south_edge = footprint.center
  while footprint.contains(south_edge) { south_edge -= point(0.0, 0.01) }
  at = painter.camera.pixel_of(lifted(south_edge, 0.0))
  size = (painter.camera.scale_at(lifted(point(0.0, 0.0), 0.0)) * 0.04).clamp(9.0, 16.0).round()

  pen = painter.pen
  pen.font = "italic {size}px {serif}"
  name = plot.site.building.title
  title = if plot.is_held { "{name}, held" } else { "{name}" }
  (width, height) = (pen.measure_text(title).width + size, size * 1.4)
  (left, top) = (at.x - width / 2.0, at.y + 3.0)
  pen.fill_style = "#10151bc8"
  pen.fill_rect(left, top, width, height + 3.0)
  pen.fill_style = "#ffffff38"
  pen.fill_rect(left, top + height, width, 3)
  pen.fill_style = if plot.has_enough() { "#9dffb0" } else { "#f0c35e" }
  pen.fill_rect(left, top + height, width * plot.share(), 3)
  pen.fill_style = "#fff"
  pen.fill_text(title, at.x, top + height / 2.0 + 1.0)
}

// The first mark pulses. One that repeats an earlier notch is set further out.
pub fn draw_marks(painter: Painter, notches: [Notch], clock: F64) {
  for i, notch in notches {
    repeats = notches[..i].count(earlier => earlier == notch)
    at = lifted(rim.place_of(notch) * (1.06 + 0.09 * F64(repeats)), 0.0)
    if i == 0 {
      painter.ball(at, 0.058 + 0.008 * (clock * 5.0).sin(), "#3fbf6a70")
    }

    painter.ball(at, 0.04, "#23803f")
    pixel = painter.camera.pixel_of(at)
    painter.pen.font = "bold {(0.056 * painter.camera.scale_at(at)).round()}px sans-serif"
    painter.pen.fill_style = "#fff"
    painter.pen.fill_text("{i + 1}", pixel.x, pixel.y + 1.0)
  }
}
