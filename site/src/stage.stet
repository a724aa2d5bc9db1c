// The canvas, and the loop that draws on it.
import browser
import ./game/game { Game }
import ./geometry { Point, point }
import ./scene/camera { Camera }
import ./scene/desk
import ./scene/grains
import ./scene/metal
import ./scene/painter { Painter }

var game = Game(:aubade)

pub view Stage() {
  <canvas id="plate" role="img" aria-label="The plate" on.mount={await animate(element)}></canvas>
}

fn animate(canvas: HTMLCanvasElement) {
  pen = canvas.get_context("2d", alpha: false) else return
  loop {
    painter = Painter { pen, camera: Camera(camera.seated, fit(canvas, pen)) }
    desk.draw(painter)
    grains.draw_spilled(painter, @game.grains)
    metal.draw(painter, @game.city)
    grains.draw_loose(painter, @game.grains)
    desk.draw_lamplight(painter)
    _ = await Window.next_frame()
  }
}

// Gives the canvas as many pixels as the screen has there, and returns its size in the layout.
fn fit(canvas: HTMLCanvasElement, pen: CanvasRenderingContext2D) -> Point {
  size = point(F64(canvas.client_width), F64(canvas.client_height))
  density = min(window.device_pixel_ratio, 2.0)
  (width, height) = ((size.x * density).to_int_clamped(), (size.y * density).to_int_clamped())
  if canvas.width != width or canvas.height != height {
    canvas.width = width
    canvas.height = height
  }

  pen.set_transform(density, 0, 0, density, 0, 0)
  pen.line_cap = :round
  pen.line_join = :round
  pen.text_align = :center
  pen.text_baseline = :middle
  size
}
