// A design, set in its place on the plate.
import ../game/cities { Site }
import ../game/footprint { Footprint }
import ../geometry { Point, Point3, lifted, point }
import ./card { Part }
import ./landmarks { Design }

// A point that's one unit high casts its shadow this far away.
pub const shadow_fall = point(0.85, 0.42)

// Each silhouette is the corners of one solid that make the edge of its shadow.
pub data Model { design: Design, silhouettes: List<List<Point3>>, height: F64 }

pub fn Model.new(plan: Design, footprint: Footprint) -> Model {
  design = Design {
    base: plan.base.map(part => placed(part, footprint)),
    pieces: plan.pieces.map(part => placed(part, footprint)),
  }

  var height = 0.0
  for piece in design.pieces { height = max(height, piece.high.z) }
  Model { silhouettes: design.pieces.flat_map(piece => silhouettes_of(piece)), design, height }
}

pub fn model_on(site: Site) -> Model { Model(landmarks.design_of(site.building), site.footprint) }

fn placed(part: Part, footprint: Footprint) -> Part {
  part.moved(at => lifted(footprint.on_plate(at.xy()), at.z))
}

pub fn shadow_of(at: Point3, growth: F64 = 1.0) -> Point { at.xy() + shadow_fall * (at.z * growth) }

fn silhouettes_of(part: Part) -> List<List<Point3>> {
  match part.content {
    :solid(faces) => [silhouette(faces.flat_map(face => face.corners))]
    :stack(parts) | :group(parts) => parts.flat_map(inner => silhouettes_of(inner))
  }
}

// This is the convex hull of the corners' shadows, by Andrew's monotone chain.
fn silhouette(take corners: List<Point3>) -> List<Point3> {
  corners.sort_by(at => (shadow_of(at).x.ordered_bits(), shadow_of(at).y.ordered_bits()))
  left_turns(corners) + left_turns(corners.reversed())
}

fn left_turns(corners: [Point3]) -> List<Point3> {
  var chain = List<Point3>()
  for corner in corners {
    while chain.size >= 2 {
      (before, last) = (shadow_of(chain[chain.size - 2]), shadow_of(chain[chain.size - 1]))
      if (last - before).cross(shadow_of(corner) - last) > 0.0 { break }
      _ = chain.pop()
    }

    chain.push(corner)
  }

  _ = chain.pop()
  chain
}
