// The studio table, and the things that lie about on it.
import browser
import ../geometry { Point, circle, level, lifted, point, polar, rectangle }
import ../plate/hopping { luck }
import ../model/model { shadow_fall }
import ./painter { Painter }

// The table's top is this far below the plate's face.
pub const height = -0.06

const half_width = 6.0
const plank_width = 0.8
const plank_colors = ["#8b6543", "#936c48", "#866040", "#8f6845"]

pub fn draw(painter: Painter) {
  painter.pen.fill_style = "#1c1613"
  painter.pen.fill_rect(0, 0, painter.camera.size.x, painter.camera.size.y)
  for plank in -6..6 { draw_plank(painter, plank) }
  draw_sketch(painter, point(-1.62, 1.45), 0.3)
  draw_ruler(painter, point(1.55, 1.42), -0.75)
  draw_pencil(painter, point(-1.18, 1.2), point(-1.62, 0.72))
}

fn draw_plank(painter: Painter, plank: Int) {
  middle = point(0.0, (F64(plank) + 0.3) * plank_width)
  edges = level(rectangle(middle, half_width, plank_width / 2.0), height)
  painter.fill(edges, plank_colors[plank.floor_mod(plank_colors.size)])
  for streak in 0..14 {
    start = middle + luck(streak, plank) * point(2.0, plank_width * 0.46)
    run = point(1.6, luck(plank, streak).y * 0.02)
    painter.rod(lifted(start - run, height), lifted(start + run, height), 0.005, "#4a2c1420")
  }
}

// A sheet of paper with a study for a dome.
fn draw_sketch(painter: Painter, center: Point, turn: F64) {
  painter.fill(
    level(rectangle(center + shadow_fall * 0.015, 0.5, 0.4, turn: turn), height),
    "#0003",
  )
  painter.fill(level(rectangle(center, 0.5, 0.4, turn: turn), height), "#e6dcc6")
  painter.lying_at(lifted(center, height), turn, () => {
    painter.pen.stroke_style = "#5c554b99"
    painter.pen.line_width = 4
    painter.pen.stroke(
      Path2D(
        "M-160 240H400M-120 210H360M-90 20H330V50H-90ZM-50 20A170 190 0 0 1 290 20M40 20Q50-130 120-170Q190-130 200 20M120-170V-260"
      )
    )
    for column in 0..7 { painter.pen.stroke_rect(column * 60 - 70, 50, 20, 160) }
  })
}

fn draw_ruler(painter: Painter, center: Point, turn: F64) {
  painter.fill(
    level(rectangle(center + shadow_fall * 0.02, 0.55, 0.06, turn: turn), height),
    "#0004",
  )
  painter.fill(level(rectangle(center, 0.55, 0.06, turn: turn), height), "#dcc48e")
  along = polar(1.0, turn)
  painter.pen.begin_path()
  for mark in -20..=20 {
    edge = center + point(F64(mark) * 0.026, -0.06).rotate(along)
    length = if mark % 5 == 0 { 0.055 } else { 0.03 }
    painter.trace_line(lifted(edge, height), lifted(edge + along.perpendicular() * length, height))
  }

  painter.stroke("#4a3a22", 0.7)
}

fn draw_pencil(painter: Painter, tip: Point, end: Point) {
  side = (end - tip).normalize_or_zero().perpendicular() * 0.017
  (lead, neck) = (tip.mix(end, 0.04), tip.mix(end, 0.13))
  fall = shadow_fall * 0.025
  painter.rod(lifted(neck + fall, height), lifted(end + fall, height), 0.03, "#0003")
  painter.fill(level([tip, neck + side, neck - side], height), "#cfa977")
  painter.fill(level([tip, lead + side / 3.0, lead - side / 3.0], height), "#fff")
  painter.fill(level([neck - side, neck + side, end + side, end - side], height), "#9c3b2b")
  painter.fill(level([neck - side, neck, end, end - side], height), "#c4543f")
}
