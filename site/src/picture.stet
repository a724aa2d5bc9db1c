// Puts the picture together, and keeps the state that's only there for the look of things.
import browser
import ./finale
import ./game/cities { City }
import ./game/tools
import ./geometry { Point, mix }
import ./growing { growth_of }
import ./hand
import ./hints
import ./plate/figure { Figure }
import ./plate/rim { Note }
import ./plate/vibration { Load }
import ./play
import ./pointer
import ./scene/bow
import ./scene/camera { Pose }
import ./scene/clamps
import ./scene/desk
import ./scene/dial
import ./scene/grains
import ./scene/labels
import ./scene/lighting
import ./scene/metal
import ./scene/painter { Painter }
import ./scene/people { Person }
import ./scene/skyline
import ./scene/trial
import ./trials
import ./viewpoint

var clock = 0.0

// How hard the plate is ringing, from 0 to 1. It swells and dies away with each stroke.
var ringing = 0.0

live city = play.game.city
live dashed_lines = trial.joined(trials.still_lines)
live dial_figures = Note.all.map(note => dial_figure(note, play.load).still_lines())

// If a clamp is in the way, the figure is the one from where the bow would stop.
fn dial_figure(note: Note, load: Load) -> Figure {
  notch = tools.clear_notch_near(note.middle(), load.clamps) else panic("two clamps leave room")
  Figure(notch, load)
}

pub fn pass_time(seconds: F64) {
  @clock += seconds
  @ringing = mix(@ringing, if hand.is_bowing { 1.0 } else { 0.0 }, min(seconds * 10.0, 1.0))
}

// All that the ground depends on. It's only drawn again when this changes.
pub data Ground { size: Point, pose: Pose, city: City, load: Load }

pub fn ground(size: Point) -> Ground {
  Ground { size, pose: viewpoint.pose, city: play.game.city, load: play.load }
}

pub fn draw_ground(painter: Painter) {
  desk.draw(painter)
  dial.draw(painter, @dial_figures)
  metal.draw(painter, @city, growing.lots)
  for i, plot in play.progress {
    if not plot.is_raised { metal.draw_floor_plan(painter, growing.landmarks[i]) }
  }
}

// All that the models depend on, besides the ground. They too are only drawn when they change.
pub data Skyline { growths: List<F64>, dusk: F64, is_flying: Bool }

pub live skyline_now = Skyline {
  growths: growing.standing.map(rising => rising.growth),
  dusk: finale.dusk,
  is_flying: finale.is_flying,
}

pub fn draw_models(painter: Painter) {
  painter.clear()
  skyline.draw_shadows(painter, growing.standing)
  among_models = if finale.is_flying { crowd() } else { List<Person>() }
  skyline.draw(painter, growing.standing, among_models, finale.dusk)
}

fn crowd() -> List<Person> {
  @city.sites().flat_map(site => people.strolling(site.footprint, growth_of(site), @clock))
}

// Draws everything that moves, with the picture of the models among it.
pub fn draw_life(painter: Painter, models: HTMLCanvasElement) {
  painter.clear()
  grains.draw_spilled(painter, play.game.grains)
  lighting.draw_dusk(painter, @city.sites().map(site => site.footprint.center), finale.dusk)
  grains.draw_loose(painter, play.game.grains, play.figure, @ringing, @clock)
  if play.is_finished { draw_city(painter, models) } else { draw_work(painter, models) }
}

fn draw_work(painter: Painter, models: HTMLCanvasElement) {
  dial.highlight(painter, play.note)
  for site in @city.sites() {
    if trials.tried.has(site.building) { trial.draw_tried(painter, site.footprint) }
    if trials.in_reach.has(site.building) { trial.draw_lit(painter, site.footprint) }
  }

  bow.draw_still_lines(painter, play.still_lines, 1.0 - @ringing)
  trial.draw_lines(painter, @dashed_lines, 1.0 - @ringing)
  for at in clamp_places().filter(at => at.y > 0.0) { clamps.draw(painter, at) }
  draw_city(painter, models)
  dial.draw_slips(painter)
  for at in clamp_places().filter(at => at.y <= 0.0) { clamps.draw(painter, at) }
  labels.draw(painter, play.progress)
  bow.draw(painter, play.tools.bow, (@clock * 4.0).sin() * @ringing)
  if hints.advice is some(advice) { labels.draw_marks(painter, advice.notches, @clock) }
}

fn clamp_places() -> List<Point> {
  var places = play.tools.clamps.map(notch => rim.place_of(notch))
  places.extend(pointer.spare_clamps)
  if hand.clamp_in_air is some(at) { places.push(at) }
  places
}

// Someone who may be behind a model is drawn before the models, and everyone else after them.
// That's too rough for close-ups, so in flight they're sorted in among the models instead.
fn draw_city(painter: Painter, models: HTMLCanvasElement) {
  round_models = if finale.is_flying { List<Person>() } else { crowd() }
  var in_front = List<Person>()
  for person in round_models {
    is_behind = growing.standing.any(rising => rising.may_hide(person.at, painter.camera.eye))
    if is_behind { people.draw(painter, person) } else { in_front.push(person) }
  }

  painter.pen.draw_image(models, 0, 0, painter.camera.size.x, painter.camera.size.y)
  for person in in_front { people.draw(painter, person) }
  for site in @city.sites() {
    growth = growth_of(site)
    if 0.0 < growth < 1.0 { grains.draw_whirl(painter, play.game.grains, site, growth) }
  }
}
