// Puts the picture together, and keeps the state that's only there for the look of things.
import browser
import ./game/cities { Building, City }
import ./geometry { Point, eased, mix }
import ./hints
import ./model/model
import ./plate/figure { Figure }
import ./plate/rim { Note }
import ./plate/vibration { Load }
import ./play
import ./scene/bow
import ./scene/camera { Pose }
import ./scene/clamps
import ./scene/desk
import ./scene/dial
import ./scene/grains
import ./scene/labels
import ./scene/metal
import ./scene/painter { Painter }
import ./scene/people { Person }
import ./scene/skyline { Rising }

const rising_seconds = 1.8

pub var pose = camera.seated
pub var is_overhead = false
var clock = 0.0

// How hard the plate is ringing, from 0 to 1. It swells and dies away with each stroke.
var ringing = 0.0

// How many seconds each building that stands has stood for.
var ages = Map<Building, F64>()

live city = play.game.city
live models = @city.sites().map(site => Frozen.of(model.model_on(site)))
live still_lines = play.figure.still_lines()
live dial_figures = Note.all.map(note => Figure(note.middle(), play.load).still_lines())

pub fn turn_view() { @is_overhead = not @is_overhead }

// The camera arrives exactly in the end, so that the ground stops being drawn again.
fn glide_to(wanted: Pose, seconds: F64) {
  gap = wanted - @pose
  is_there = gap.target.length() + gap.bearing.abs() + gap.tilt.abs() + gap.distance.abs() < 0.003
  @pose = if is_there { wanted } else { @pose + gap * min(seconds * 5.0, 1.0) }
}

pub fn pass_time(seconds: F64) {
  glide_to(if @is_overhead { camera.overhead } else { camera.seated }, seconds)
  @clock += seconds
  @ringing = mix(@ringing, if play.is_bowing { 1.0 } else { 0.0 }, min(seconds * 10.0, 1.0))
  @ages = Map.of(play.game.raised, building => (building, (@ages.get(building) else 0.0) + seconds))
}

// All that the ground depends on. It's only drawn again when this changes.
pub data Ground { size: Point, pose: Pose, city: City, load: Load }

pub fn ground(size: Point) -> Ground {
  Ground { size, pose: @pose, city: play.game.city, load: play.load }
}

pub fn draw_ground(painter: Painter) {
  desk.draw(painter)
  dial.draw(painter, @dial_figures)
  metal.draw(painter, play.game.city)
}

// Draws everything that stands or moves on the ground.
pub fn draw_life(painter: Painter) {
  painter.pen.clear_rect(0, 0, painter.camera.size.x, painter.camera.size.y)
  dial.highlight(painter, play.note)
  grains.draw_spilled(painter, play.game.grains)
  grains.draw_loose(painter, play.game.grains, play.figure, @ringing, @clock)
  bow.draw_still_lines(painter, @still_lines, 1.0 - @ringing)
  for at in clamp_places() {
    if at.y > 0.0 { clamps.draw(painter, at) }
  }

  draw_city(painter)
  for at in clamp_places() {
    if at.y <= 0.0 { clamps.draw(painter, at) }
  }

  labels.draw(painter, play.progress)
  if hints.advice is some(advice) { labels.draw_marks(painter, advice.notches, @clock) }
  bow.draw(painter, play.tools.bow, (@clock * 4.0).sin() * @ringing)
}

fn clamp_places() -> List<Point> {
  var places = play.tools.clamps.map(notch => rim.place_of(notch))
  places.extend(clamps.resting_places[..play.clamps_on_table])
  if play.clamp_in_air is some(at) { places.push(at) }
  places
}

fn draw_city(painter: Painter) {
  var standing = List<Rising>(), crowd = List<Person>()
  for i, site in @city.sites() {
    growth = eased((@ages.get(site.building) else 0.0) / rising_seconds)
    if growth == 0.0 { continue }
    standing.push(Rising { model: @models[i], growth })
    crowd.extend(people.strolling(site.footprint, growth, @clock))
  }

  skyline.draw_shadows(painter, standing)
  skyline.draw(painter, standing, crowd)
}
