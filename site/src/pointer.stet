// What a mouse or a finger does on the table.
import ./geometry { Point, point }
import ./hand
import ./hints
import ./plate/rim { Notch }
import ./play
import ./scene/camera { Camera }
import ./scene/clamps
import ./viewpoint

// The bow follows a pointer that's in this band round the plate's middle.
const nearest_reach = 0.75
const furthest_reach = 1.4

const clamp_reach = 0.11

// A clamp stands tall, so a pointer that's on it is over a point a little behind it.
const behind_clamp = point(0.0, 0.04)

type Target = nothing | bow | clamp(Notch) | spare_clamp(Point)

var target = Target.nothing

// The pointer that's down. Any other finger is ignored until this one lifts.
var pressed_id: Int? = none

// Which resting place is used while only one clamp is on the table.
var lone_place = 0

pub live spare_clamps: List<Point> = match hand.clamps_on_table {
  0 => []
  1 => [clamps.resting_places[@lone_place]]
  else => clamps.resting_places[..]
}

pub live cursor: Literal = match @target {
  :nothing => "over-nothing"
  :bow => "over-rim"
  :clamp(_) | :spare_clamp(_) => "over-clamp"
}

fn place_of(event: PointerEvent) -> Point? {
  Camera(viewpoint.pose, point(event.width, event.height)).point_under(point(event.x, event.y))
}

fn target_at(at: Point) -> Target {
  if play.is_finished { return :nothing }
  for notch in play.tools.clamps {
    if is_on_clamp(at, rim.place_of(notch)) { return :clamp(notch) }
  }

  for place in @spare_clamps {
    if is_on_clamp(at, place) { return :spare_clamp(place) }
  }

  if nearest_reach < at.length() < furthest_reach { :bow } else { :nothing }
}

fn is_on_clamp(at: Point, clamp: Point) -> Bool {
  (at - clamp * 1.03 - behind_clamp).length() < clamp_reach
}

pub fn press(event: PointerEvent) {
  if event.button != 0 or @pressed_id is not none { return }
  at = place_of(event) else return
  hints.stand_back()
  move(event)
  if hand.is_bowing { return }
  match @target {
    :nothing => return
    :bow => hand.lower_bow(:pointer)
    :clamp(notch) => hand.pick_up_clamp(at, notch)
    :spare_clamp(place) => {
      @lone_place = if place == clamps.resting_places[0] { 1 } else { 0 }
      hand.pick_up_clamp(at, none)
    }
  }

  @pressed_id = event.id
}

pub fn move(event: PointerEvent) {
  if hints.play_on.running { return }
  if @pressed_id is some(id) and id != event.id { return }
  at = place_of(event) else return
  if @pressed_id is none { @target = target_at(at) }
  match @target {
    :nothing => {}
    :bow => hand.move_bow(rim.notch_toward(at))
    :clamp(_) | :spare_clamp(_) => hand.carry_clamp(at)
  }
}

pub fn let_go(event: PointerEvent) {
  if @pressed_id != event.id { return }
  @pressed_id = none
  hand.let_go_by(:pointer)
}

pub fn cancel(event: PointerEvent) {
  if @pressed_id == event.id { interrupt() }
}

fn interrupt() {
  @pressed_id = none
  hand.interrupt()
}

// A button or a key that's let go in another window is never reported.
task let_go_on_leaving {
  loop {
    await Window.wait_for(["blur", "visibilitychange"])
    interrupt()
  }
}
