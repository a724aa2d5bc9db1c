import ../game/cities { City }
import ./shapes

test "a cube's shadow has six corners" {
  expect silhouettes_of(shapes.block(1.0, 1.0, 2.0)).map(corners => corners.size) == [6]
}

test "every building stands within its footprint" {
  for site in each(City.all).sites() {
    design = model_on(site).design
    for corner in (design.base + design.pieces).flat_map(part => corners_of(part)) {
      is_on_edge = (site.footprint.pushed_out(corner.xy(), 0.0) - corner.xy()).length() < 0.001
      expect site.footprint.contains(corner.xy()) or is_on_edge
    }
  }
}

fn corners_of(part: Part) -> List<Point3> {
  match part.content {
    :solid(faces) => faces.flat_map(face => face.corners)
    :stack(parts) | :group(parts) => parts.flat_map(inner => corners_of(inner))
  }
}
