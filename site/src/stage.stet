// The canvases, and the loop that draws on them.
import browser
import ./finale
import ./geometry { point }
import ./picture
import ./play
import ./pointer
import ./scene/camera { Camera }
import ./scene/painter { Painter }

pub var has_focus = false

pub view Stage() {
  <canvas id="ground" aria-hidden="true"></canvas>
  <canvas
    id="plate"
    role="application"
    tabindex="0"
    aria-label="The plate, with the bow on the {play.note.title} and {play.tools.clamps.size.with_noun("clamp", "clamps")} set"
    class={pointer.cursor}
    on.focus={@has_focus = true}
    on.blur={@has_focus = false}
    on.pointerdown={pointer.press(event)}
    on.pointermove={pointer.move(event)}
    on.pointerup={pointer.release(event)}
    on.pointercancel={pointer.cancel(event)}
    on.contextmenu.prevent={}
    on.mount={await animate(element)}
  ></canvas>
}

fn animate(canvas: HTMLCanvasElement) {
  ground_canvas = document.element("canvas#ground")
  var drawn: picture.Ground? = none
  var last_frame: F64? = none
  loop {
    painter = painter_on(canvas) else return
    ground = picture.ground(point(F64(canvas.width), F64(canvas.height)))
    if drawn != ground { picture.draw_ground(painter_on(ground_canvas) else return) }
    drawn = ground
    picture.draw_life(painter)

    // A hidden tab gets no frames, so a long gap counts as a short one.
    now = await Window.next_frame()
    seconds = min(now - (last_frame else now), 250.0) / 1000.0
    last_frame = now
    play.pass_time(seconds)
    finale.pass_time(seconds)
    picture.pass_time(seconds)
  }
}

// Gives the canvas as many pixels as the screen has there, and sets up its pen.
fn painter_on(canvas: HTMLCanvasElement) -> Painter? {
  size = point(F64(canvas.client_width), F64(canvas.client_height))
  density = min(window.device_pixel_ratio, 2.0)
  (width, height) = ((size.x * density).to_int_clamped(), (size.y * density).to_int_clamped())
  if canvas.width != width or canvas.height != height {
    canvas.width = width
    canvas.height = height
  }

  pen = try canvas.get_context("2d")
  pen.set_transform(density, 0, 0, density, 0, 0)
  pen.line_cap = :round
  pen.line_join = :round
  pen.text_align = :center
  pen.text_baseline = :middle
  Painter { pen, camera: Camera(picture.pose, size) }
}
