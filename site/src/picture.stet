// Puts the picture together, and keeps the state that's only there for the look of things.
import browser
import math { tau }
import ./finale
import ./game/cities { Building, City, Site }
import ./geometry { Point, eased, mix }
import ./hints
import ./model/model
import ./model/town
import ./plate/figure { Figure }
import ./plate/rim { Note }
import ./plate/vibration { Load }
import ./play
import ./pointer
import ./scene/bow
import ./scene/camera { Pose }
import ./scene/clamps
import ./scene/desk
import ./scene/dial
import ./scene/flyover
import ./scene/grains
import ./scene/labels
import ./scene/lighting
import ./scene/metal
import ./scene/painter { Painter }
import ./scene/people
import ./scene/skyline { Rising }

const rising_seconds = 1.8

pub var pose = camera.seated
pub var is_overhead = false
var clock = 0.0

// How hard the plate is ringing, from 0 to 1. It swells and dies away with each stroke.
var ringing = 0.0

// How many seconds each building that stands has stood for.
var ages = Map<Building, F64>()

live city = play.game.city
live landmarks = @city.sites().map(site => Frozen.of(model.model_on(site)))
live lots = town.lots_of(@city)
live houses = List.filled_by(@lots.size, number => Frozen.of(@lots[number].model(number)))
live still_lines = play.figure.still_lines()
live dial_figures = Note.all.map(note => Figure(note.middle(), play.load).still_lines())

pub fn turn_view() { @is_overhead = not @is_overhead }

fn move_camera(seconds: F64) {
  if finale.flying_pose is some(flying) {
    @pose = flying
  } else if @is_overhead {
    glide_to(camera.overhead, seconds)
  } else {
    glide_to(if play.is_finished { flyover.admiring } else { camera.seated }, seconds)
  }
}

// The camera arrives exactly in the end, so that the ground stops being drawn again.
fn glide_to(wanted: Pose, seconds: F64) {
  // After a flight, it takes the shorter way round.
  @pose.bearing += tau * ((wanted.bearing - @pose.bearing) / tau).round()
  gap = wanted - @pose
  is_there = gap.target.length() + gap.bearing.abs() + gap.tilt.abs() + gap.distance.abs() < 0.003
  @pose = if is_there { wanted } else { @pose + gap * min(seconds * 5.0, 1.0) }
}

pub fn pass_time(seconds: F64) {
  move_camera(seconds)
  @clock += seconds
  @ringing = mix(@ringing, if play.is_bowing { 1.0 } else { 0.0 }, min(seconds * 10.0, 1.0))
  @ages = Map.of(play.game.raised, building => (building, (@ages.get(building) else 0.0) + seconds))
}

// All that the ground depends on. It's only drawn again when this changes.
pub data Ground { size: Point, pose: Pose, city: City, load: Load }

pub fn ground(size: Point) -> Ground {
  Ground { size, pose: @pose, city: play.game.city, load: play.load }
}

pub fn draw_ground(painter: Painter) {
  desk.draw(painter)
  dial.draw(painter, @dial_figures)
  metal.draw(painter, @city, @lots)
  for i, plot in play.progress {
    if not plot.is_raised { metal.draw_floor_plan(painter, @landmarks[i]) }
  }
}

// Draws everything that stands or moves on the ground.
pub fn draw_life(painter: Painter) {
  painter.pen.clear_rect(0, 0, painter.camera.size.x, painter.camera.size.y)
  grains.draw_spilled(painter, play.game.grains)
  lighting.draw_dusk(painter, @city.sites().map(site => site.footprint.center), finale.dusk)
  grains.draw_loose(painter, play.game.grains, play.figure, @ringing, @clock)
  if play.is_finished { draw_city(painter) } else { draw_work(painter) }
}

fn draw_work(painter: Painter) {
  dial.highlight(painter, play.note)
  bow.draw_still_lines(painter, @still_lines, 1.0 - @ringing)
  for at in clamp_places().filter(at => at.y > 0.0) { clamps.draw(painter, at) }
  draw_city(painter)
  for at in clamp_places().filter(at => at.y <= 0.0) { clamps.draw(painter, at) }
  labels.draw(painter, play.progress)
  bow.draw(painter, play.tools.bow, (@clock * 4.0).sin() * @ringing)
  if hints.advice is some(advice) { labels.draw_marks(painter, advice.notches, @clock) }
}

fn clamp_places() -> List<Point> {
  var places = play.tools.clamps.map(notch => rim.place_of(notch))
  places.extend(pointer.spare_clamps)
  if play.clamp_in_air is some(at) { places.push(at) }
  places
}

fn growth_of(site: Site) -> F64 { eased((@ages.get(site.building) else 0.0) / rising_seconds) }

fn draw_city(painter: Painter) {
  var standing = List<Rising>()
  for i, site in @city.sites() {
    standing.push(Rising { model: @landmarks[i], growth: growth_of(site) })
  }

  // The town goes up in a wave, from the middle outward.
  if play.is_finished {
    for i, lot in @lots {
      growth = eased(finale.age - 0.6 - 2.5 * lot.center.length())
      standing.push(Rising { model: @houses[i], growth })
    }
  }

  standing.retain(rising => rising.growth > 0.0)
  crowd = @city.sites().flat_map(site => people.strolling(site.footprint, growth_of(site), @clock))
  skyline.draw_shadows(painter, standing)
  skyline.draw(painter, standing, crowd, finale.dusk)
  for site in @city.sites() {
    growth = growth_of(site)
    if 0.0 < growth < 1.0 { grains.draw_whirl(painter, play.game.grains, site, growth) }
  }
}
