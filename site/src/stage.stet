// The canvases, the loop that draws on them, and the pointer.
import browser
import ./geometry { Point, point }
import ./picture
import ./plate/rim
import ./play
import ./scene/camera { Camera }
import ./scene/painter { Painter }

// The bow follows a pointer that's in this band round the plate's middle.
const nearest_reach = 0.75
const furthest_reach = 1.45

// The pointer that's down. Any other finger is ignored until this one lifts.
var pointer_id: Int? = none
var is_over_rim = false

pub view Stage() {
  <canvas id="ground" aria-hidden="true"></canvas>
  <canvas
    id="plate"
    role="img"
    aria-label="The plate, with the bow on the {rim.note_at(play.bow).title}"
    class.reachable={@is_over_rim}
    on.pointerdown={press(event)}
    on.pointermove={move(event)}
    on.pointerup={release(event)}
    on.pointercancel={release(event)}
    on.contextmenu.prevent={}
    on.mount={await animate(element)}
  ></canvas>
}

fn place_of(event: PointerEvent) -> Point? {
  Camera(picture.pose, point(event.width, event.height)).point_under(point(event.x, event.y))
}

fn press(event: PointerEvent) {
  if event.button != 0 or @pointer_id is not none { return }
  move(event)
  if not @is_over_rim { return }
  @pointer_id = event.id
  play.lower_bow()
}

fn move(event: PointerEvent) {
  if @pointer_id is some(id) and id != event.id { return }
  at = place_of(event) else return
  @is_over_rim = nearest_reach < at.length() < furthest_reach
  if @is_over_rim or @pointer_id is not none { play.move_bow(rim.notch_toward(at)) }
}

fn release(event: PointerEvent) {
  if @pointer_id == event.id { let_go() }
}

fn let_go() {
  @pointer_id = none
  play.lift_bow()
}

// A button or a key that's let go in another window is never reported.
task let_go_on_leaving {
  loop {
    await Window.wait_for(["blur", "visibilitychange"])
    let_go()
  }
}

fn animate(canvas: HTMLCanvasElement) {
  ground_canvas = document.element("canvas#ground")
  var drawn: picture.Ground? = none
  var last_frame: F64? = none
  loop {
    painter = painter_on(canvas) else return
    ground = picture.ground(point(F64(canvas.width), F64(canvas.height)))
    if drawn != ground { picture.draw_ground(painter_on(ground_canvas) else return) }
    drawn = ground
    picture.draw_life(painter)

    // A hidden tab gets no frames, so a long gap counts as a short one.
    now = await Window.next_frame()
    seconds = min(now - (last_frame else now), 250.0) / 1000.0
    last_frame = now
    play.pass_time(seconds)
    picture.pass_time(seconds)
  }
}

// Gives the canvas as many pixels as the screen has there, and sets up its pen.
fn painter_on(canvas: HTMLCanvasElement) -> Painter? {
  size = point(F64(canvas.client_width), F64(canvas.client_height))
  density = min(window.device_pixel_ratio, 2.0)
  (width, height) = ((size.x * density).to_int_clamped(), (size.y * density).to_int_clamped())
  if canvas.width != width or canvas.height != height {
    canvas.width = width
    canvas.height = height
  }

  pen = try canvas.get_context("2d")
  pen.set_transform(density, 0, 0, density, 0, 0)
  pen.line_cap = :round
  pen.line_join = :round
  pen.text_align = :center
  pen.text_baseline = :middle
  Painter { pen, camera: Camera(picture.pose, size) }
}
