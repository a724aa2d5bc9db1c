import ./card { group, stack }

fn faces_seen(part: Part, eye: Point3) -> List<Face> {
  var faces = List<Face>()
  part.each_face_seen(eye, face => faces.push(face))
  faces
}

test "the face that's painted last is the one that looks at the eye" {
  east = Point3 { x: 9.0, y: 0.0, z: 0.5 }
  part = each(
    block(1.0, 1.0, 1.0),
    archway(1.0, 1.0, 1.0, 0.5),
    archway(1.0, 1.0, 1.0, 0.5).turned(pi / 2.0),
  )
  last = faces_seen(part, east).last() else panic("nothing shows")
  expect last.corners.all(corner => corner.x.is_near(1.0, 1e-9))
}

test "seats show their treads from above" {
  seen = faces_seen(seating(1.0, 2.0, 1.0, 20), Point3 { x: 1.5, y: 0.0, z: 99.0 })
  expect seen.count(face => face.normal.z > 0.99) == 5
}

test "a stack is painted toward the eye's own level" {
  tower = stack([block(1.0, 1.0, 1.0), block(1.0, 1.0, 2.0), block(1.0, 1.0, 3.0)])
  expect tower.high.z == 6.0
  walls = faces_seen(tower, Point3 { x: 9.0, y: 0.0, z: 1.5 }).filter(face => face.normal.x > 0.5)
  expect walls.map(face => face.corners[0].z) == [3.0, 0.0, 1.0]
}

test "a group is painted from the back" {
  row = group([block(1.0, 1.0, 1.0).at(3.0, 0.0), block(1.0, 1.0, 1.0)])
  expect faces_seen(row, Point3 { x: 9.0, y: 0.0, z: 0.5 }).map(face => face.corners[0].x)
    == [1.0, 4.0]
}
