// The tiny people who stroll round each building.
import ../game/footprint { Footprint }
import ../geometry { Point, lifted }
import ../model/model { shadow_of }
import ../plate/hopping { luck }
import ./painter { Painter }

const people_per_building = 14
const height = 0.03
const coats = ["#fdfaf2", "#e2604a", "#fdfaf2", "#8cc4e6", "#f2ede0"]

// `stride` is how far one foot is ahead of the body.
pub data Person { at: Point, stride: Point, number: Int }

// They come out one by one as `growth` nears 1.
pub fn strolling(footprint: Footprint, growth: F64, clock: F64) -> List<Person> {
  lanes = [footprint.outline(margin: 0.014), footprint.outline(margin: 0.032)]
  count = (F64(people_per_building) * growth.powi(8)).to_int_clamped(0, people_per_building)
  List.filled_by(count, number => {
    lane = lanes[number % 2]
    habit = luck(number, 5)
    laps = habit.x + clock * (0.006 + 0.006 * habit.y.abs()).copysign(habit.y)
    position = laps.floor_mod(1.0) * F64(lane.size)
    corner = position.to_int_clamped(0, lane.size - 1)
    (from, to) = (lane[corner], lane[(corner + 1) % lane.size])
    stride = (to - from).normalize_or_zero() * (0.003 * (clock * 6.0 + F64(number)).sin())
    Person { at: from.mix(to, position - F64(corner)), stride, number }
  })
}

pub fn draw(painter: Painter, person: Person) {
  (hips, neck) = (lifted(person.at, height * 0.45), lifted(person.at, height * 0.72))
  painter.rod(lifted(person.at, 0.0), lifted(shadow_of(neck), 0.0), 0.005, "#0005")
  painter.rod(lifted(person.at + person.stride, 0.0), hips, 0.003, "#d5d5d8")
  painter.rod(lifted(person.at - person.stride, 0.0), hips, 0.003, "#d5d5d8")
  painter.rod(hips, neck, 0.0068, coats[person.number % coats.size])
  painter.ball(lifted(person.at, height * 0.97), 0.003, "#fff6e8")
}
