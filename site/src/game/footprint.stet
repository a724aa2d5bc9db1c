// The outline that's pencilled on the plate for one building.
import ../geometry { Point, angle_of, circle, mix, point, polar }

// An oblong's length lies across the line to the plate's middle. A crescent is an oblong that's
// bent round the middle.
pub type Shape =
  | disc(radius: F64)
  | oblong(half_length: F64, half_depth: F64)
  | crescent(half_length: F64, half_depth: F64)

// A footprint has coordinates of its own, in which y points outward and x to the right of that. So
// every building's front, at negative y, faces the middle of the city.
pub type Footprint {
  pub readonly shape: Shape,
  pub readonly center: Point,
  pub readonly outward: Point,
  // No part of the footprint is further than this from its center.
  pub readonly reach: F64,
}

pub fn Footprint.new(distance: F64, degrees: F64, shape: Shape) -> Footprint {
  outward = polar(1.0, degrees.to_radians())
  reach = match shape {
    :disc(radius) => radius
    :oblong(half_length, half_depth) => half_length.hypot(half_depth)
    :crescent(half_length, half_depth) => half_length + half_depth
  }

  Footprint { shape, center: outward * distance, outward, reach }
}

pub fn Footprint.on_plate(self, own: Point) -> Point {
  if @shape is :crescent(_, _) {
    distance = @center.length()
    return @outward.rotate(polar(distance + own.y, -own.x / distance))
  }

  @center + @outward * own.y - @outward.perpendicular() * own.x
}

fn Footprint.own_place(self, at: Point) -> Point {
  distance = @center.length()
  (outward, rightward) = (at.dot(@outward), at.cross(@outward))
  if @shape is :crescent(_, _) {
    return point(angle_of(point(outward, rightward)) * distance, at.length() - distance)
  }

  point(rightward, outward - distance)
}

pub fn Footprint.contains(self, at: Point) -> Bool {
  (east, north) = (at.x - @center.x, at.y - @center.y)
  if east * east + north * north > @reach * @reach { return false }
  match @shape {
    :disc(_) => true
    :oblong(half_length, half_depth) | :crescent(half_length, half_depth) => {
      own = @own_place(at)
      own.x.abs() <= half_length and own.y.abs() <= half_depth
    }
  }
}

// Moves a point that's inside out through the nearest side, to `margin` beyond it.
pub fn Footprint.pushed_out(self, at: Point, margin: F64) -> Point {
  own = @own_place(at)
  @on_plate(match @shape {
    :disc(radius) => (own.normalize() else point(0.0, -1.0)) * (radius + margin)
    :oblong(half_length, half_depth) | :crescent(half_length, half_depth) => {
      if half_length - own.x.abs() < half_depth - own.y.abs() {
        point((half_length + margin).copysign(own.x), own.y)
      } else {
        point(own.x, (half_depth + margin).copysign(own.y))
      }
    }
  })
}

// Points round the footprint, counterclockwise and `margin` outside it.
pub fn Footprint.outline(self, margin: F64 = 0.0) -> List<Point> {
  own = match @shape {
    :disc(radius) => circle(point(0.0, 0.0), radius + margin, sides: 40)
    :oblong(half_length, half_depth) | :crescent(half_length, half_depth) => {
      (right, back) = (half_length + margin, half_depth + margin)
      steps = (half_length / 0.025).to_int_clamped(1, 12)
      front = List.filled_by(steps + 1, i => point(mix(-right, right, F64(i) / F64(steps)), -back))
      front + front.map(at => -at)
    }
  }

  own.map(at => @on_plate(at))
}
