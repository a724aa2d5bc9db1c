// Shapes cut from card, and the order in which to paint them.
import math { tau }
import ../geometry { Point, Point3, lifted, polar }

pub type Finish = card | window | gilt | water | leaf | enamel

// The corners run counterclockwise, as seen from outside.
pub data Face { corners: List<Point3>, normal: Point3, finish: Finish }

pub fn Face.new(take corners: List<Point3>, finish: Finish = :card) -> Face {
  var area = Point3.zero()
  for i, corner in corners { area += corner.cross(corners[(i + 1) % corners.size]) }
  Face { normal: area.normalize_or_zero(), corners, finish }
}

// A canvas has no depth buffer, so far things have to be painted first. A solid's faces are listed
// in an order that's right from any side, and a stack's or a group's parts are sorted for each eye.
pub type Content = solid(List<Face>) | stack(List<Part>) | group(List<Part>)

// `low` and `high` are opposite corners of the box round it.
pub data Part { content: Content, low: Point3, high: Point3 }

fn Part.new(take content: Content) -> Part {
  corners = match content {
    :solid(faces) => faces.flat_map(face => face.corners)
    :stack(parts) | :group(parts) => parts.flat_map(part => [part.low, part.high])
  }

  var low = corners[0], high = corners[0]
  for corner in corners { (low, high) = (low.min(corner), high.max(corner)) }
  Part { content, low, high }
}

pub fn solid(take faces: List<Face>) -> Part { Part(:solid(faces)) }

// Parts that stand side by side.
pub fn group(take parts: List<Part>) -> Part { Part(:group(parts)) }

// Stands each part on the one before.
pub fn stack(parts: [Part]) -> Part {
  var stacked = List<Part>(), height = 0.0
  for part in parts {
    stacked.push(part.at(0.0, 0.0, z: height))
    height += part.high.z
  }

  Part(:stack(stacked))
}

pub fn Part.center(self) -> Point { @low.mix(@high, 0.5).xy() }

pub fn Part.faces(self) -> List<Face> {
  match @content {
    :solid(faces) => faces
    :stack(parts) | :group(parts) => parts.flat_map(part => part.faces())
  }
}

fn Part.with_faces(self, change: fn(Face) -> Face) -> Part {
  Part(match @content {
    :solid(faces) => :solid(faces.map(face => change(face)))
    :stack(parts) => :stack(parts.map(part => part.with_faces(change)))
    :group(parts) => :group(parts.map(part => part.with_faces(change)))
  })
}

pub fn Part.moved(self, move: fn(Point3) -> Point3) -> Part {
  @with_faces(face => Face(face.corners.map(corner => move(corner)), finish: face.finish))
}

pub fn Part.at(self, x: F64, y: F64, z: F64 = 0.0) -> Part {
  @moved(corner => corner + Point3 { x, y, z })
}

pub fn Part.turned(self, angle: F64) -> Part {
  @moved(corner => lifted(corner.xy().rotate(polar(1.0, angle)), corner.z))
}

pub fn Part.made_of(self, finish: Finish) -> Part { @with_faces(face => Face { ..face, finish }) }

// Copies of a part, evenly spaced round the origin.
pub fn Part.ring(self, count: Size) -> List<Part> {
  List.filled_by(count, i => @turned(tau * (F64(i) + 0.5) / F64(count)))
}

// Visits the faces that look toward the eye, each after any that it might hide.
pub fn Part.each_face_seen(self, eye: Point3, visit: fn(Face)) {
  match @content {
    :solid(faces) => {
      for face in faces {
        if face.normal.dot(eye - face.corners[0]) > 0.0 { visit(face) }
      }
    }
    :stack(parts) => {
      gaps = parts.map(part => max(part.low.z - eye.z, eye.z - part.high.z))
      for i in furthest_first(gaps) { parts[i].each_face_seen(eye, visit) }
    }
    :group(parts) => {
      gaps = parts.map(part => (part.center() - eye.xy()).length_squared())
      for i in furthest_first(gaps) { parts[i].each_face_seen(eye, visit) }
    }
  }
}

pub fn furthest_first(distances: [F64]) -> List<Int> {
  var order = List.filled_by(distances.size, i => Int(i))
  order.sort_with((a, b) => distances[a] > distances[b])
  order
}
