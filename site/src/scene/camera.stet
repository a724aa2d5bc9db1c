// A perspective view of the table.
import ../geometry { Point, Point3, lifted, point, polar }

// The camera looks at `target` from the compass direction `bearing`, and down by the angle `tilt`.
pub data Pose { target: Point3, bearing: F64, tilt: F64, distance: F64 }
pub Pose is vector

const south: F64 = (-90.0).to_radians()

pub const seated = Pose {
  target: lifted(point(0.0, -0.17), 0.0),
  bearing: south,
  tilt: 46.0.to_radians(),
  distance: 4.4,
}

// From above, no building hides the sand.
pub const overhead = Pose {
  target: lifted(point(0.0, 0.1), 0.0),
  bearing: south,
  tilt: 89.0.to_radians(),
  distance: 5.7,
}

// Nothing is drawn that's closer to the eye than this.
const nearest = 0.08

pub type Camera {
  pub readonly eye: Point3,
  // The picture's width and height, in pixels.
  pub readonly size: Point,
  forward: Point3,
  right: Point3,
  up: Point3,
  focal_length: F64,
}

pub fn Camera.new(pose: Pose, size: Point) -> Camera {
  backward = lifted(polar(pose.tilt.cos(), pose.bearing), pose.tilt.sin())
  right = lifted(polar(1.0, pose.bearing).perpendicular(), 0.0)
  Camera {
    eye: pose.target + backward * pose.distance,
    size,
    forward: -backward,
    right,
    up: backward.cross(right),
    focal_length: min(size.x * 1.56, size.y * 1.92),
  }
}

fn Camera.depth_of(self, at: Point3) -> F64 { (at - @eye).dot(@forward) }

pub fn Camera.faces(self, at: Point3) -> Bool { @depth_of(at) >= nearest }

// How many pixels long a plate's radius would look there.
pub fn Camera.scale_at(self, at: Point3) -> F64 { @focal_length / max(@depth_of(at), nearest) }

pub fn Camera.pixel_of(self, at: Point3) -> Point {
  offset = at - @eye
  scale = @scale_at(at)
  point(@size.x / 2.0 + offset.dot(@right) * scale, @size.y / 2.0 - offset.dot(@up) * scale)
}

// Whether any of a ball might be in the picture.
pub fn Camera.may_show(self, center: Point3, radius: F64) -> Bool {
  offset = center - @eye
  half_view = @size / 2.0 * ((@depth_of(center) + radius) / @focal_length)
  offset.dot(@right).abs() - radius < half_view.x and offset.dot(@up).abs() - radius < half_view.y
}

// The point in the plate's plane that a pixel shows, or none above the horizon.
pub fn Camera.point_under(self, pixel: Point) -> Point? {
  offset = (pixel - @size / 2.0) / @focal_length
  ray = @forward + @right * offset.x - @up * offset.y
  if ray.z >= 0.0 { return none }
  (@eye - ray * (@eye.z / ray.z)).xy()
}

// A polygon's pixels, after cutting away the part that's behind the camera.
pub fn Camera.pixels_of(self, corners: [Point3]) -> List<Point> {
  var pixels = List<Point>()
  for i, corner in corners {
    next = corners[(i + 1) % corners.size]
    (here, there) = (@depth_of(corner) - nearest, @depth_of(next) - nearest)
    if here >= 0.0 { pixels.push(@pixel_of(corner)) }
    if here * there < 0.0 {
      pixels.push(@pixel_of(corner.mix(next, here / (here - there))))
    }
  }

  pixels
}
