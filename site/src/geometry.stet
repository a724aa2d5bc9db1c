// Lengths are in plate radii. The origin is the middle of the plate's face, x runs east, y runs
// north and z runs up. Angles are in radians, counterclockwise from east.
import math { tau }
import vectors

pub type Point = vectors.Vec2<F64>
pub type Point3 = vectors.Vec3<F64>

pub fn point(x: F64, y: F64) -> Point { Point { x, y } }

pub fn polar(radius: F64, angle: F64) -> Point { point(radius * angle.cos(), radius * angle.sin()) }

pub fn angle_of(at: Point) -> F64 { at.y.atan2(at.x) }

pub fn mix(from: F64, to: F64, share: F64) -> F64 { from + (to - from) * share }

pub fn lifted(at: Point, height: F64) -> Point3 { Point3 { x: at.x, y: at.y, z: height } }

pub fn level(outline: [Point], height: F64) -> List<Point3> {
  outline.map(at => lifted(at, height))
}

// This and `rectangle` run counterclockwise.
pub fn circle(center: Point, radius: F64, sides: Size = 96) -> List<Point> {
  List.filled_by(sides, side => center + polar(radius, tau * F64(side) / F64(sides)))
}

pub fn rectangle(center: Point, half_width: F64, half_depth: F64, turn: F64 = 0.0) -> List<Point> {
  corners = [point(-1.0, -1.0), point(1.0, -1.0), point(1.0, 1.0), point(-1.0, 1.0)]
  corners.map(corner => center + (corner * point(half_width, half_depth)).rotate(polar(1.0, turn)))
}

// Points along part of a circle round the plate's middle, including both ends.
pub fn arc(radius: F64, from: F64, to: F64) -> List<Point> {
  List.filled_by(13, step => polar(radius, mix(from, to, F64(step) / 12.0)))
}

// Goes from 0 to 1 as `share` does, but starts and stops gently.
pub fn eased(share: F64) -> F64 {
  within = share.clamp(0.0, 1.0)
  within * within * (3.0 - 2.0 * within)
}
