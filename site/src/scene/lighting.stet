// The color of card under the studio lamp, and at dusk, which runs from 0 to 1.
import browser
import ../geometry { Point, lifted }
import ../model/card { Face, Finish }
import ../model/model { shadow_fall }
import ./painter { Painter }

data Color { red: F64, green: F64, blue: F64 }
Color is vector

fn rgb(red: F64, green: F64, blue: F64) -> Color { Color { red, green, blue } }

fn Color.mix(self, other: Color, share: F64) -> Color { self + (other - self) * share }

// Each finish's color in the shade, and in the lamp's full light.
table day_tones(finish: Finish) -> (Color, Color) {
  :card   => (rgb(136, 146, 170), rgb(255, 253, 245))
  :window => (rgb(52, 62, 82), rgb(104, 112, 128))
  :gilt   => (rgb(140, 98, 36), rgb(255, 216, 112))
  :water  => (rgb(70, 130, 160), rgb(112, 190, 214))
  :enamel => (rgb(96, 30, 24), rgb(214, 84, 62))
  :leaf   => (rgb(76, 108, 96), rgb(190, 212, 160))
}

table dusk_tones(finish: Finish) -> (Color, Color) {
  :card or :enamel => (rgb(66, 72, 124), rgb(255, 214, 190))
  :window          => (rgb(255, 196, 92), rgb(255, 176, 56))
  :gilt            => (rgb(190, 126, 44), rgb(255, 224, 130))
  :water           => (rgb(36, 60, 120), rgb(84, 130, 196))
  :leaf            => (rgb(34, 62, 80), rgb(150, 160, 116))
}

const toward_lamp = lifted(-shadow_fall, 1.0).normalize_or_zero()

// A browser is much quicker with a color that it has read lately, so there are only a few.
const shades = 28.0

const sand_color = rgb(233, 190, 110)

// A building is the color of its sand at first, and whitens as it rises.
pub fn color_of(face: Face, growth: F64, dusk: F64) -> Text {
  // Less light reaches a floor than a roof, which keeps the two apart when both are white.
  openness = 1.0 - face.normal.z * max(0.3 - 4.0 * face.corners[0].z, 0.0)
  facing = face.normal.dot(toward_lamp)

  // The room throws some light back, so faces that the lamp can't see still differ.
  exact_light = min((0.4 + 0.36 * facing + 0.32 * max(facing, 0.0)) * openness, 1.0)
  light = (exact_light * shades).round() / shades
  lateness = if face.finish == :window { min(dusk * 5.0, 1.0) } else { dusk }
  (day, evening) = (day_tones(face.finish), dusk_tones(face.finish))
  lit = day.0.mix(day.1, light).mix(evening.0.mix(evening.1, light * light.sqrt()), lateness)
  color = sand_color.mix(lit, 0.3 + 0.7 * growth.powi(3))
  "rgb({color.red.round()},{color.green.round()},{color.blue.round()})"
}

// Dims the table, and leaves a pool of lamplight round each square.
pub fn draw_dusk(painter: Painter, squares: [Point], dusk: F64) {
  if dusk == 0.0 { return }
  painter.pen.fill_style = "rgb(14 14 44 / {0.68 * dusk})"
  painter.pen.fill_rect(0, 0, painter.camera.size.x, painter.camera.size.y)
  for center in squares {
    painter.lying_at(lifted(center, 0.0), 0.0, () => {
      glow = painter.pen.create_radial_gradient(0, 0, 60, 0, 0, 320)
      glow.add_color_stop(0, "rgb(255 176 80 / {0.55 * dusk})")
      glow.add_color_stop(1, "rgb(255 150 70 / 0)")
      painter.pen.fill_style = glow
      painter.pen.fill_rect(-320, -320, 640, 640)
    })
  }
}
