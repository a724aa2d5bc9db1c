// The clamps, on the rim, in the hand and waiting on the table.
import ../geometry { Point, angle_of, circle, level, point }
import ../model/card { group, stack }
import ../model/model { shadow_fall }
import ../model/shapes { block, drum }
import ./desk
import ./painter { Painter }
import ./skyline

pub const resting_places = [point(-1.02, -1.08), point(-0.87, -1.23)]

// A G-clamp, with its screw at the origin and its spine to the east.
const clamp = stack([
  block(0.07, 0.017, 0.022).at(0.048, 0.0).made_of(:enamel),
  group([
    block(0.013, 0.017, 0.11).at(0.105, 0.0).made_of(:enamel),
    stack([drum(0.028, 0.01, sides: 14), drum(0.008, 0.062, sides: 6)])
      .at(0.0, 0.0, z: 0.038)
      .made_of(:gilt),
  ]),
  block(0.07, 0.017, 0.022).at(0.048, 0.0).made_of(:enamel),
  drum(0.008, 0.03, sides: 6).made_of(:gilt),
  block(0.007, 0.045, 0.012).turned(0.5).made_of(:gilt),
])

pub fn draw(painter: Painter, at: Point) {
  outward = at.normalize_or_zero()
  shadow = circle(at + outward * 0.07 + shadow_fall * 0.03, 0.055, sides: 20)
  painter.fill(level(shadow, desk.height), "#00000028")
  skyline.draw_part(painter, clamp.turned(angle_of(at)).at(at.x, at.y, z: desk.height), 1.0, 0.0)
}
