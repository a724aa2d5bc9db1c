// The paper dial under the plate, which shows the figure that each stretch of the rim would give.
import browser
import math { pi }
import ../geometry { Point, arc, circle, level, lifted, point, polar }
import ../plate/figure { Segment }
import ../plate/rim { Note, notches_per_note }
import ./desk { height }
import ../model/model { shadow_fall }
import ./painter { Painter, serif }

const outer_radius = 1.34
const medallion_radius = 0.108

// `figures` has the still lines of each note.
pub fn draw(painter: Painter, figures: [List<Segment>]) {
  painter.fill(level(circle(shadow_fall * 0.012, outer_radius + 0.004), height), "#0004")
  painter.fill(level(circle(point(0.0, 0.0), outer_radius), height), "#e9dfc8")
  painter.outline(level(circle(point(0.0, 0.0), outer_radius - 0.018), height), "#7d705988")
  draw_notches(painter)
  for note in Note.all { draw_medallion(painter, note, figures[Int(note)]) }
}

fn draw_notches(painter: Painter) {
  painter.pen.begin_path()
  for notch in 0..rim.notch_count {
    angle = rim.angle_at(F64(notch) - 0.5)
    inner = if notch % notches_per_note == 0 { 1.0 } else { outer_radius - 0.036 }
    outer = outer_radius - 0.018
    painter.trace_line(lifted(polar(inner, angle), height), lifted(polar(outer, angle), height))
  }

  painter.stroke("#7d705988", 1.0)
}

fn medallion_of(note: Note) -> Point { rim.place_of(note.middle()) * 1.185 }

fn draw_medallion(painter: Painter, note: Note, lines: [Segment]) {
  angle = rim.angle_at(F64(note.middle()))
  center = medallion_of(note)
  if not painter.camera.may_show(lifted(center, height), 0.4) { return }
  painter.fill(level(circle(center, medallion_radius, sides: 32), height), "#34373c")
  painter.pen.begin_path()
  for line in lines {
    (from, to) = (center + line.from * medallion_radius, center + line.to * medallion_radius)
    painter.trace_line(lifted(from, height), lifted(to, height))
  }

  painter.stroke("#f3d898", 0.0036 * painter.camera.scale_at(lifted(center, height)))

  if is_small(painter) { return }

  // The name follows the rim, whichever way up is nearer to upright.
  beside = angle - 0.205
  turn = if beside.sin() < 0.0 { beside + pi / 2.0 } else { beside - pi / 2.0 }
  painter.write(note.title, lifted(polar(1.2, beside), height), 54, "#4d4433", turn: turn)
}

// Whether names that lie on the dial would be too small to read, as on a phone.
fn is_small(painter: Painter) -> Bool {
  painter.camera.size.x < 620.0 or painter.camera.size.y < 500.0
}

// A small dial has its names on upright slips instead, above the far medallions and below the near.
pub fn draw_slips(painter: Painter) {
  if not is_small(painter) { return }
  pen = painter.pen
  pen.font = "14px {serif}"
  for note in Note.all {
    center = medallion_of(note)
    north = if center.y > 0.0 { 1.0 } else { -1.0 }
    edge = painter.camera.pixel_of(lifted(center + point(0.0, north * medallion_radius), height))
    (at, width) = (edge - point(0.0, north * 10.0), pen.measure_text(note.title).width + 8.0)
    pen.fill_style = "#faf6ea"
    pen.fill_rect(at.x - width / 2.0, at.y - 8.5, width, 17)
    pen.fill_style = "#2e2820"
    pen.fill_text(note.title, at.x, at.y + 0.5)
  }
}

// Lights up the stretch that the bow is on.
pub fn highlight(painter: Painter, note: Note) {
  first = F64(Int(note) * notches_per_note) - 0.5
  (from, to) = (rim.angle_at(first), rim.angle_at(first + F64(notches_per_note)))
  band = arc(outer_radius - 0.02, from, to) + arc(outer_radius + 0.004, to, from)
  painter.fill(level(band, height), "#b5432f")
}
