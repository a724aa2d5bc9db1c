// The bow, and the lines that it's about to draw.
import browser
import ../geometry { Point3, lifted, point }
import ../plate/figure { Segment }
import ../plate/rim { Notch }
import ./desk
import ../model/model { shadow_fall }
import ./painter { Painter }

const length = 0.5

// `draw_length` is how far the bow has been pulled across the rim, from -1 to 1.
pub fn draw(painter: Painter, notch: Notch, draw_length: F64) {
  outward = rim.place_of(notch)
  contact = lifted(outward * 1.004, 0.0)

  // It leans away from the player, who would otherwise see it end on.
  upward = lifted(point(0.5 * outward.x + 0.22, 0.42), 0.8).normalize_or_zero()
  frog = contact - upward * (0.13 + 0.07 * draw_length)
  tip = frog + upward * length
  side = upward.cross(lifted(point(0.0, -0.7), 0.7)) * 0.04

  painter.rod(lifted(outward * 1.03, desk.height), shadow_of(tip), 0.016, "#00000024")
  painter.ball(contact, 0.03, "#ffe6a840")
  painter.rod(frog, tip, 0.013, "#6d6350")
  painter.rod(frog, tip, 0.009, "#fffaf0")
  draw_stick(painter, frog, tip, side)
  painter.ball(contact, 0.01, "#fff3cf")
}

// A bow's stick curves in toward its hair.
fn draw_stick(painter: Painter, frog: Point3, tip: Point3, side: Point3) {
  joints = List.filled_by(10, step => {
    share = F64(step - 1) / 8.0
    frog.mix(tip, share) + side * (1.0 - 1.7 * share * (1.0 - share))
  })

  for i in 1..joints.size { painter.rod(joints[i - 1], joints[i], 0.013, "#7b2f16") }
  painter.fill([tip, tip + side, tip.mix(frog, 0.07) + side, tip.mix(frog, 0.03)], "#7b2f16")
  heel = frog.mix(tip, 0.11)
  painter.fill([frog, frog + side, heel + side * 0.8, heel], "#17120f")
  painter.ball(frog.mix(heel, 0.5) + side * 0.45, 0.006, "#e8e4dc")
  painter.ball(joints[0], 0.009, "#cfcabf")
}

fn shadow_of(at: Point3) -> Point3 { lifted(at.xy() + shadow_fall * at.z * 0.5, desk.height) }

pub fn draw_still_lines(painter: Painter, lines: [Segment], opacity: F64) {
  if opacity < 0.02 { return }
  painter.pen.begin_path()
  for line in lines {
    painter.trace_line(lifted(line.from, 0.0), lifted(line.to, 0.0))
  }

  painter.stroke("rgb(132 220 255 / {0.8 * opacity})", 1.6)
}
