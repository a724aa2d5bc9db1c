import ../geometry { Point, point }
import ./cities { City }

fn piece(from: Point, to: Point) -> List<Segment> { [Segment { from, to }] }

test "a line crosses a footprint if any of it is inside, even at a corner" {
  // This runs from 0.4 to 0.6 east, and from -0.2 to 0.2 north.
  east = Footprint(0.5, 0.0, :oblong(0.2, 0.1))
  expect crosses(piece(point(0.5, 0.0), point(0.53, 0.0)), east)
  expect crosses(piece(point(0.62, 0.0), point(0.599, 0.0)), east)
  expect crosses(piece(point(0.58, 0.21), point(0.61, 0.18)), east)
  expect not crosses(piece(point(0.59, 0.22), point(0.62, 0.19)), east)
  expect not crosses([], east)
}

test "a site is gained only if it's untried, and the foretold lines alone cross it" {
  rotunda = City.aubade.sites()[1]
  (is_tried, is_reached, will_be_reached) =
    (each(false, true), each(false, true), each(false, true))
  (through, past) =
    (piece(point(0.0, 0.0), point(0.03, 0.0)), piece(point(0.2, 0.0), point(0.23, 0.0)))
  found = gained(
    [rotunda],
    if is_tried { [Building.rotunda] } else { [Building.harbour] },
    if is_reached { through } else { past },
    if will_be_reached { through } else { past },
  )

  expect found.has(:rotunda) == ((is_tried, is_reached, will_be_reached) == (false, false, true))
}
