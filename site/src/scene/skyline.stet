// Paints the card models and their shadows.
import browser
import ../game/footprint { Footprint }
import ../geometry { Point, Point3, lifted }
import ../model/card { Part }
import ../model/model { Model, shadow_of }
import ./lighting
import ./painter { Painter }
import ./people { Person }

// `growth` runs from 0, when the model is flat, to 1.
pub data Rising { model: Frozen<Model>, footprint: Footprint, growth: F64 }

// Whether the line of sight to a point on the ground passes over the footprint, below the model's
// top.
pub fn Rising.may_hide(self, at: Point, eye: Point3) -> Bool {
  step = (eye - lifted(at, 0.0)).normalize_or_zero() * 0.035
  var sight = lifted(at, 0.0) + step
  while sight.z < @model.height * @growth {
    if @footprint.contains(sight.xy()) { return true }
    sight += step
  }

  false
}

pub fn draw_shadows(painter: Painter, models: [Rising]) {
  // Each model's shadow is one path, so it's no darker where its parts overlap.
  painter.pen.fill_style = "#060a1466"
  for rising in models {
    painter.pen.begin_path()
    for silhouette in rising.model.silhouettes {
      painter.trace(silhouette.map(at => lifted(shadow_of(at, growth: rising.growth), 0.0)))
    }

    painter.pen.fill()
  }
}

type Thing = piece(model: Int, index: Int) | person(Person)

pub fn draw(painter: Painter, models: [Rising], crowd: [Person], dusk: F64) {
  eye = painter.camera.eye.xy()
  var things = crowd.map(person => Thing.person(person))
  var distances = crowd.map(person => (person.at - eye).length_squared())
  for number, rising in models {
    if rising.model.design.base is some(base) { draw_part(painter, base, rising.growth, dusk) }
    for index, piece in rising.model.design.pieces {
      things.push(:piece(number, index))
      distances.push((piece.center() - eye).length_squared())
    }
  }

  for i in card.furthest_first(distances) {
    match things[i] {
      :piece(number, index) => {
        draw_part(painter, models[number].model.design.pieces[index], models[number].growth, dusk)
      }
      :person(person) => people.draw(painter, person)
    }
  }
}

pub fn draw_part(painter: Painter, part: Part, growth: F64, dusk: F64) {
  middle = part.low.mix(part.high, 0.5)
  if not painter.camera.may_show(middle, (part.high - middle).length()) { return }

  // A squashed model shows the faces that a whole one would from higher up.
  eye = Point3 { ..painter.camera.eye, z: painter.camera.eye.z / growth }
  part.each_face_seen(eye, face => {
    corners = face.corners.map(at => Point3 { ..at, z: at.z * growth })
    painter.fill(corners, lighting.color_of(face, growth, dusk))
  })
}
