// The canvases, and the loop that draws on them.
import browser
import ./finale
import ./geometry { Point, point }
import ./growing
import ./hand
import ./picture
import ./play
import ./pointer
import ./scene/camera { Camera }
import ./scene/painter { Painter }
import ./viewpoint

// What the two slow layers show at present.
data Drawn { ground: picture.Ground? = none, skyline: picture.Skyline? = none }
var drawn = Drawn {}

// Whether the page has been pinched larger.
pub var is_zoomed = false

task follow_zoom {
  viewport = window.visual_viewport else return
  loop {
    @is_zoomed = viewport.scale > 1.01
    _ = await viewport.next_resize()
  }
}

pub view Stage() {
  <canvas id="models" hidden></canvas>
  <canvas id="ground" aria-hidden="true"></canvas>
  <canvas
    id="plate"
    role="application"
    tabindex="0"
    aria-label="The plate, with the bow on the {play.note.title} and {play.tools.clamps.size.with_noun("clamp", "clamps")} set"
    class={pointer.cursor}
    on.pointerdown={pointer.press(event)}
    on.pointermove={pointer.move(event)}
    on.pointerup={pointer.let_go(event)}
    on.pointercancel={pointer.cancel(event)}
    on.contextmenu.prevent={}
    on.mount={await animate(element)}
  ></canvas>
}

fn animate(canvas: HTMLCanvasElement) {
  // A canvas that the browser has restored is blank. The event doesn't bubble, so it's captured.
  document.on_contextrestored(_ => @drawn = Drawn {}, capture: true)

  var last_frame: F64? = none
  loop {
    draw(canvas)

    // A hidden tab gets no frames, so a long gap counts as a short one.
    now = await Window.next_frame()
    pass_time(min(now - (last_frame else now), 250.0) / 1000.0)
    last_frame = now
  }
}

fn pass_time(seconds: F64) {
  hand.pass_time(seconds)
  finale.pass_time(seconds)
  growing.pass_time(seconds)
  viewpoint.pass_time(seconds)
  picture.pass_time(seconds)
}

fn draw(canvas: HTMLCanvasElement) {
  size = point(F64(canvas.client_width), F64(canvas.client_height))
  if size.x < 10.0 or size.y < 10.0 { return }
  (floor, models) = (document.element("canvas#ground"), document.element("canvas#models"))
  life = painter_on(canvas, size) else return
  ground = picture.ground(point(F64(canvas.width), F64(canvas.height)))
  wanted = Drawn { ground, skyline: picture.skyline_now }
  if @drawn.ground != wanted.ground { picture.draw_ground(painter_on(floor, size) else return) }
  if @drawn != wanted { picture.draw_models(painter_on(models, size) else return) }
  @drawn = wanted
  picture.draw_life(life, models)
}

// Gives the canvas as many pixels as the screen has there, and sets up its pen.
fn painter_on(canvas: HTMLCanvasElement, size: Point) -> Painter? {
  density = min(window.device_pixel_ratio, 2.0)
  (width, height) = ((size.x * density).to_int_clamped(), (size.y * density).to_int_clamped())
  if canvas.width != width or canvas.height != height {
    canvas.width = width
    canvas.height = height
  }

  pen = try canvas.get_context("2d")
  pen.set_transform(density, 0, 0, density, 0, 0)
  pen.line_cap = :round
  pen.line_join = :round
  pen.text_align = :center
  pen.text_baseline = :middle
  Painter { pen, camera: Camera(viewpoint.pose, size) }
}
