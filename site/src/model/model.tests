import ../game/cities { City }
import ./shapes

test "a cube's shadow has six corners" {
  expect silhouettes_of(shapes.block(1.0, 1.0, 2.0)).map(corners => corners.size) == [6]
}

test "every building stands within its footprint" {
  for site in each(City.all).sites() {
    design = model_on(site).design
    base = design.base else panic("it has no base")
    faces = base.faces() + design.pieces.flat_map(part => part.faces())
    for corner in faces.flat_map(face => face.corners) {
      is_on_edge = (site.footprint.pushed_out(corner.xy(), 0.0) - corner.xy()).length() < 0.001
      expect site.footprint.contains(corner.xy()) or is_on_edge
    }
  }
}
