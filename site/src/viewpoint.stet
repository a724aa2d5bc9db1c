// Where the camera is, and where it's going.
import math { tau }
import ./finale
import ./play
import ./scene/camera { Pose }
import ./scene/flyover

pub var pose = camera.seated
pub var is_overhead = false

pub fn turn_view() { @is_overhead = not @is_overhead }

pub fn pass_time(seconds: F64) {
  if finale.flying_pose is some(flying) {
    @pose = flying
  } else if @is_overhead {
    glide_to(camera.overhead, seconds)
  } else {
    glide_to(if play.is_finished { flyover.admiring } else { camera.seated }, seconds)
  }
}

// The camera arrives exactly in the end, so that the ground stops being drawn again.
fn glide_to(wanted: Pose, seconds: F64) {
  // After a flight, it takes the shorter way round.
  @pose.bearing += tau * ((wanted.bearing - @pose.bearing) / tau).round()
  gap = wanted - @pose
  is_there = gap.target.length() + gap.bearing.abs() + gap.tilt.abs() + gap.distance.abs() < 0.003
  @pose = if is_there { wanted } else { @pose + gap * min(seconds * 5.0, 1.0) }
}
