// Paints the card models, their shadows and the people who walk among them.
import browser
import ../geometry { Point3, lifted }
import ../model/card { Face, Finish, Part }
import ../model/model { Model, shadow_fall, shadow_of }
import ./painter { Painter }
import ./people { Person }

// `growth` runs from 0, when the model is flat, to 1.
pub data Rising { model: Frozen<Model>, growth: F64 }

pub fn draw_shadows(painter: Painter, models: [Rising]) {
  // Each model's shadow is one path, so it's no darker where its parts overlap.
  painter.pen.fill_style = "#060a1466"
  for rising in models {
    painter.pen.begin_path()
    for silhouette in rising.model.silhouettes {
      painter.trace(silhouette.map(at => lifted(shadow_of(at, growth: rising.growth), 0.0)))
    }

    painter.pen.fill()
  }
}

type Thing = piece(model: Int, index: Int) | person(Person)

pub fn draw(painter: Painter, models: [Rising], crowd: [Person]) {
  eye = painter.camera.eye.xy()
  var things = crowd.map(person => Thing.person(person))
  var distances = crowd.map(person => (person.at - eye).length_squared())
  for number, rising in models {
    for slab in rising.model.design.base { draw_part(painter, slab, rising.growth) }
    for index, piece in rising.model.design.pieces {
      things.push(:piece(number, index))
      distances.push((piece.center() - eye).length_squared())
    }
  }

  for i in card.furthest_first(distances) {
    match things[i] {
      :piece(number, index) => {
        draw_part(painter, models[number].model.design.pieces[index], models[number].growth)
      }
      :person(person) => people.draw(painter, person)
    }
  }
}

pub fn draw_part(painter: Painter, part: Part, growth: F64) {
  // A squashed model shows the faces that a whole one would from higher up.
  eye = Point3 { ..painter.camera.eye, z: painter.camera.eye.z / growth }
  part.each_face_seen(eye, face => {
    corners = face.corners.map(at => Point3 { ..at, z: at.z * growth })
    painter.fill(corners, color_of(face, growth))
  })
}

data Color { red: F64, green: F64, blue: F64 }
Color is vector

fn rgb(red: F64, green: F64, blue: F64) -> Color { Color { red, green, blue } }

fn Color.mix(self, other: Color, share: F64) -> Color { self + (other - self) * share }

// Each finish's color in the shade, and in the lamp's full light.
table tones_of(finish: Finish) -> (Color, Color) {
  :card   => (rgb(142, 152, 174), rgb(255, 253, 245))
  :window => (rgb(52, 62, 82), rgb(104, 112, 128))
  :gilt   => (rgb(140, 98, 36), rgb(255, 216, 112))
  :water  => (rgb(70, 130, 160), rgb(112, 190, 214))
  :enamel => (rgb(96, 30, 24), rgb(214, 84, 62))
  :leaf   => (rgb(76, 108, 96), rgb(190, 212, 160))
}

const toward_lamp = lifted(-shadow_fall, 1.0).normalize_or_zero()
const sand_color = rgb(233, 190, 110)

// A building is the color of its sand at first, and whitens as it rises.
fn color_of(face: Face, growth: F64) -> Text {
  (shaded, lit) = tones_of(face.finish)
  light = (0.42 + 0.72 * face.normal.dot(toward_lamp)).clamp(0.0, 1.0)
  color = sand_color.mix(shaded.mix(lit, light), 0.3 + 0.7 * growth.powi(3))
  "rgb({color.red.round()},{color.green.round()},{color.blue.round()})"
}
