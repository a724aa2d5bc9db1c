// Lengths are in plate radii. The origin is the middle of the plate's face, x runs east, y runs
// north and z runs up. Angles are in radians, counterclockwise from east.
import vectors

pub type Point = vectors.Vec2<F64>
pub type Point3 = vectors.Vec3<F64>

pub fn point(x: F64, y: F64) -> Point { Point { x, y } }

pub fn polar(radius: F64, angle: F64) -> Point { point(radius * angle.cos(), radius * angle.sin()) }

pub fn angle_of(at: Point) -> F64 { at.y.atan2(at.x) }

pub fn mix(from: F64, to: F64, share: F64) -> F64 { from + (to - from) * share }
