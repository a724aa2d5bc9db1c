// The model maker's stock of shapes. Each stands on the ground, with its middle at the origin.
import math { pi, tau }
import ../geometry { Point, Point3, circle, level, lifted, point, polar, rectangle }
import ./card { Face, Part, solid }

const origin = point(0.0, 0.0)

// The faces that join two outlines, which have the same number of corners.
fn band(lower: [Point3], upper: [Point3]) -> List<Face> {
  List.filled_by(lower.size, i => {
    next = (i + 1) % lower.size
    Face([lower[i], lower[next], upper[next], upper[i]])
  })
}

// With `bay`, each wall has an arched window for about that much of its length.
fn prism(outline: [Point], height: F64, bay: F64?) -> Part {
  var faces = band(level(outline, 0.0), level(outline, height))
  faces.push(Face(level(outline, height)))
  if bay is some(width) {
    for i, from in outline {
      faces.extend(windows(from, outline[(i + 1) % outline.size], height, width))
    }
  }

  solid(faces)
}

const window_shape = [(-1.0, 0.2), (1.0, 0.2), (1.0, 0.66), (0.5, 0.76), (-0.5, 0.76), (-1.0, 0.66)]

fn windows(from: Point, to: Point, height: F64, bay: F64) -> List<Face> {
  count = ((to - from).length() / bay).round().to_int_clamped(1, 40)
  List.filled_by(count, i => {
    corners = window_shape.map(((side, up)) => {
      lifted(from.mix(to, (F64(i) + 0.5 + side * 0.2) / F64(count)), up * height)
    })

    Face(corners, finish: :window)
  })
}

pub fn block(half_width: F64, half_depth: F64, height: F64, bay: F64? = none) -> Part {
  prism(rectangle(origin, half_width, half_depth), height, bay)
}

pub fn drum(radius: F64, height: F64, sides: Size = 24, bay: F64? = none) -> Part {
  prism(circle(origin, radius, sides: sides), height, bay)
}

pub fn column(radius: F64, height: F64) -> Part {
  lathe([(radius, 0.0), (radius * 0.8, height)], 6)
}

// Turns a profile of radii and heights, listed from the bottom up.
pub fn lathe(profile: [(F64, F64)], sides: Size) -> Part {
  rings = profile.map(((radius, height)) => level(circle(origin, radius, sides: sides), height))
  var faces = List<Face>()
  for i in 1..rings.size { faces.extend(band(rings[i - 1], rings[i])) }
  solid(faces + [Face(rings[rings.size - 1])])
}

pub fn dome(radius: F64, height: F64, sides: Size = 20) -> Part {
  angles = List.filled_by(6, step => F64(step) * 0.29)
  lathe(angles.map(angle => (radius * angle.cos(), height * angle.sin())), sides)
}

pub fn spire(radius: F64, height: F64) -> Part { lathe([(radius, 0.0), (0.0, height)], 8) }

// The ridge runs along x. One of full length gives gables, and one of no length a pyramid.
pub fn roof(half_width: F64, half_depth: F64, height: F64, half_ridge: F64) -> Part {
  eaves = level(rectangle(origin, half_width, half_depth), 0.0)
  solid(band(eaves, level(rectangle(origin, half_ridge, 0.0), height)))
}

// A wall along x, with a round arch through it.
pub fn archway(half_width: F64, half_depth: F64, height: F64, half_span: F64) -> Part {
  spring = height * 0.88 - half_span
  curve = List.filled_by(7, step => point(0.0, spring) + polar(half_span, pi * F64(step) / 6.0))

  // The inside of the arch comes first, so that the outer faces are painted over it.
  var profile: List<Point> = [point(half_span, 0.0)]
  profile.extend(curve)
  profile.extend([point(-half_span, 0.0), point(-half_width, 0.0), point(-half_width, height)])
  profile.extend([point(half_width, height), point(half_width, 0.0)])
  front = profile.map(at => Point3 { x: at.x, y: -half_depth, z: at.y })
  back = profile.map(at => Point3 { x: at.x, y: half_depth, z: at.y })
  solid(band(front, back) + [Face(front.reversed()), Face(back)])
}

// One of the `count` wedges of a ring of seats, which climb from `inner` to an arcaded wall.
pub fn seating(inner: F64, outer: F64, height: F64, count: Size) -> Part {
  steps = 5
  var profile = List<Point>()
  for step in 0..=steps {
    radius = inner + (outer - inner) * F64(step) / F64(steps)
    profile.push(point(radius, height * F64(step) / F64(steps)))
    profile.push(
      point(radius, if step == steps { 0.0 } else { height * F64(step + 1) / F64(steps) })
    )
  }

  half_angle = pi / F64(count)
  left = profile.map(at => lifted(polar(at.x, half_angle), at.y))
  right = profile.map(at => lifted(polar(at.x, -half_angle), at.y))
  lower = windows(polar(outer, -half_angle), polar(outer, half_angle), height / 2.0, 0.022)
  upper = lower.map(face => {
    Face { ..face, corners: face.corners.map(corner => corner + lifted(origin, height * 0.46)) }
  })

  solid(band(right, left) + [Face(right.reversed()), Face(left)] + lower + upper)
}

// A single sheet, which shows from both sides.
pub fn sheet(corners: [Point3]) -> Part { solid([Face(corners), Face(corners.reversed())]) }
