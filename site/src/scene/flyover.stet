// The camera's closing flight, once round the city and past each landmark in turn.
import math { tau }
import ../game/cities { Building, City, Site }
import ../geometry { angle_of, eased, lifted, point }
import ./camera { Pose, seated }

const seconds_per_leg = 3.6

// The finished city is seen from here.
pub const admiring = Pose {
  ..seated,
  target: lifted(point(0.0, -0.3), 0.0),
  tilt: 34.0.to_radians(),
  distance: 3.3,
}

data Stop { pose: Pose, building: Building? = none }

pub type Flyover { stops: List<Stop> }

// The first leg keeps the whole plate in view, while the town goes up.
pub fn Flyover.new(city: City, start: Pose) -> Flyover {
  var visits = city.sites().map(site => stop_at(site))
  visits.sort_with((a, b) => a.pose.bearing < b.pose.bearing)
  var stops: List<Stop> = [Stop { pose: start }, Stop { pose: admiring }]
  stops.append(visits)
  stops.push(Stop { pose: Pose { ..admiring, bearing: admiring.bearing + tau } })
  Flyover { stops }
}

// The camera looks in from outside, so that the rest of the city is behind each landmark.
fn stop_at(site: Site) -> Stop {
  center = site.footprint.center
  turn = if center.length() < 0.2 {
    0.3
  } else {
    (angle_of(center) + 0.5 - seated.bearing).floor_mod(tau)
  }

  pose = Pose {
    target: lifted(center, 0.09),
    bearing: seated.bearing + turn,
    tilt: 19.0.to_radians(),
    distance: 1.35,
  }

  Stop { pose, building: site.building }
}

pub fn Flyover.seconds(self) -> F64 { F64(@stops.size - 1) * seconds_per_leg }

fn Flyover.stop(self, number: F64) -> Stop { @stops[number.to_int_clamped(0, @stops.size - 1)] }

// A cardinal spline slows for every stop, and passes through it without a jolt.
pub fn Flyover.pose_at(self, seconds: F64) -> Pose {
  leg = (seconds / seconds_per_leg).floor()
  t = seconds / seconds_per_leg - leg
  (before, from) = (@stop(leg - 1.0).pose, @stop(leg).pose)
  (to, after) = (@stop(leg + 1.0).pose, @stop(leg + 2.0).pose)
  (leaving, arriving) = ((to - before) * 0.2, (after - from) * 0.2)
  from + (to - from) * eased(t) + (leaving * (1.0 - t) - arriving * t) * (t * (1.0 - t))
}

pub fn Flyover.passing(self, seconds: F64) -> Building? {
  @stop((seconds / seconds_per_leg).round()).building
}
