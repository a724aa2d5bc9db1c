// Draws shapes that are in the studio on the flat canvas.
import browser
import math { tau }
import ../geometry { Point, Point3, lifted, polar }
import ./camera { Camera }

pub const serif = "'Iowan Old Style', 'Palatino Linotype', Palatino, Georgia, serif"

pub data Painter { pen: CanvasRenderingContext2D, camera: Camera }

pub fn Painter.clear(self) { @pen.clear_rect(0, 0, @camera.size.x, @camera.size.y) }

// Adds a polygon to the pen's path.
pub fn Painter.trace(self, corners: [Point3]) {
  pixels = @camera.pixels_of(corners)
  last = pixels.last() else return
  @pen.move_to(last.x, last.y)
  for pixel in pixels { @pen.line_to(pixel.x, pixel.y) }
}

// Adds a line through these points, which doesn't return to the first.
pub fn Painter.trace_open(self, points: [Point3]) {
  for i, pixel in @camera.pixels_of(points) {
    if i == 0 { @pen.move_to(pixel.x, pixel.y) } else { @pen.line_to(pixel.x, pixel.y) }
  }
}

// Adds a straight line to the pen's path.
pub fn Painter.trace_line(self, from: Point3, to: Point3) {
  [start, end, ..] = @camera.pixels_of([from, to]) else return
  @pen.move_to(start.x, start.y)
  @pen.line_to(end.x, end.y)
}

// A square in the pen's present color, for things that are only a few pixels across.
pub fn Painter.speck(self, at: Point3, width: F64) {
  if not @camera.faces(at) { return }
  pixel = @camera.pixel_of(at)
  size = (width * @camera.scale_at(at)).clamp(0.9, 4.0)
  @pen.fill_rect(pixel.x - size / 2.0, pixel.y - size / 2.0, size, size)
}

pub fn Painter.stroke(self, color: Str, pixels_wide: F64) {
  @pen.stroke_style = color
  @pen.line_width = pixels_wide
  @pen.stroke()
}

pub fn Painter.fill(self, corners: [Point3], color: Str) {
  @pen.fill_style = color
  @pen.begin_path()
  @trace(corners)
  @pen.fill()
}

pub fn Painter.outline(self, corners: [Point3], color: Str, pixels_wide: F64 = 1.0) {
  @pen.begin_path()
  @trace(corners)
  @stroke(color, pixels_wide)
}

// A line that has a thickness in the studio, and so looks thicker from nearby.
pub fn Painter.rod(self, from: Point3, to: Point3, thickness: F64, color: Str) {
  @pen.begin_path()
  @trace_line(from, to)
  @stroke(color, thickness * min(@camera.scale_at(from), @camera.scale_at(to)))
}

pub fn Painter.ball(self, at: Point3, radius: F64, color: Str) {
  if not @camera.faces(at) { return }
  pixel = @camera.pixel_of(at)
  @pen.fill_style = color
  @pen.begin_path()
  @pen.arc(pixel.x, pixel.y, radius * @camera.scale_at(at), 0, tau)
  @pen.fill()
}

// Runs `draw` with the pen laid flat at a point. Its units are then thousandths of a radius.
pub fn Painter.lying_at(self, at: Point3, turn: F64, draw: fn()) {
  if not @camera.faces(at) { return }
  step = polar(0.001, turn)
  origin = @camera.pixel_of(at)
  across = @camera.pixel_of(at + lifted(step, 0.0)) - origin
  down = @camera.pixel_of(at - lifted(step.perpendicular(), 0.0)) - origin
  @pen.save()
  @pen.transform(across.x, across.y, down.x, down.y, origin.x, origin.y)
  draw()
  @pen.restore()
}

pub fn Painter.write(self, words: Str, at: Point3, size: Int, color: Str, turn: F64 = 0.0) {
  @lying_at(at, turn, () => {
    @pen.font = "italic {size}px {serif}"
    @pen.fill_style = color
    @pen.fill_text(words, 0, 0)
  })
}
