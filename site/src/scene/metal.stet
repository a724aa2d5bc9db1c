// The plate itself, and the plan that's pencilled on it.
import browser
import ../game/cities { City, Site }
import ../game/footprint { Footprint }
import ../geometry { circle, level, lifted, point }
import ./desk
import ../model/model { Model, shadow_fall }
import ./painter { Painter }

const thickness = 0.024
const edge_of_plate = circle(point(0.0, 0.0), 1.0)

// Each city has a metal of its own, which is given as its color in the lamp's glare and out of it.
table colors_of(city: City) -> (Str, Str) {
  :aubade    => ("#4c6478", "#1d2935")
  :cantilena => ("#43695f", "#182b29")
  :carillon  => ("#6b4a4c", "#2a1c22")
}

pub fn draw(painter: Painter, city: City, lots: [Footprint]) {
  for blur in 0..4 {
    shadow = circle(shadow_fall * 0.04, 1.0 + 0.012 * F64(blur))
    painter.fill(level(shadow, desk.height), "#1a0f0622")
  }

  painter.fill(level(edge_of_plate, -thickness), "#7d6536")

  (bright, dark) = colors_of(city)
  glare = lifted(point(-0.4, 0.35), 0.0)
  (at, reach) = (painter.camera.pixel_of(glare), 1.5 * painter.camera.scale_at(glare))
  sheen = painter.pen.create_radial_gradient(at.x, at.y, 0, at.x, at.y, reach)
  sheen.add_color_stop(0, bright)
  sheen.add_color_stop(1, dark)
  painter.pen.fill_style = sheen
  painter.pen.begin_path()
  painter.trace(level(edge_of_plate, 0.0))
  painter.pen.fill()
  painter.stroke("#d8bd80", 1.5)

  draw_streets(painter, lots)
  for site in city.sites() { draw_footprint(painter, site) }
}

fn draw_streets(painter: Painter, lots: [Footprint]) {
  painter.pen.begin_path()
  for lot in lots { painter.trace(level(lot.outline(), 0.0)) }
  for radius in [0.94, 0.95] { painter.trace(level(circle(point(0.0, 0.0), radius), 0.0)) }
  painter.stroke("#ffffff26", 0.8)
}

// The pencil shows where each wall and column is to stand.
pub fn draw_floor_plan(painter: Painter, model: Model) {
  painter.pen.begin_path()
  for piece in model.design.pieces {
    for face in piece.faces() {
      feet = face.corners.filter(corner => corner.z < piece.low.z + 0.001)
      if feet is [from, to] {
        painter.trace_line(lifted(from.xy(), 0.0), lifted(to.xy(), 0.0))
      }
    }
  }

  painter.stroke("#ffffff70", 0.8)
}

fn draw_footprint(painter: Painter, site: Site) {
  edge = level(site.footprint.outline(), 0.0)
  painter.fill(edge, "#ffffff14")
  painter.outline(edge, "#ffffffd0", pixels_wide: 1.4)
}
