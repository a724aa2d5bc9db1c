// What happens once a city is finished: the town goes up, evening falls and the camera flies over.
import ./game/cities { Building, City }
import ./geometry { eased }
import ./play
import ./scene/camera { Pose }
import ./scene/flyover { Flyover }
import ./viewpoint

data Flight { route: Flyover, seconds: F64 = 0.0 }

// The finished city that's on the table, and how many seconds it has been there.
var finished: City? = none
pub var age = 0.0
var flight: Flight? = none

pub live dusk = eased((@age - 6.0) / 9.0)
pub live flying_pose: Pose? = @flight.map(now => now.route.pose_at(now.seconds))

pub live passing: Building? = if @flight is some(now) {
  now.route.passing(now.seconds)
} else {
  none
}

pub live is_flying = @flight is not none

fn take_off() {
  @flight = Flight { route: Flyover(play.game.city, viewpoint.pose) }
}

pub fn pass_time(seconds: F64) {
  on_table: City? = if play.is_finished { play.game.city } else { none }
  if on_table != @finished { begin(on_table) }
  if play.is_finished { @age += seconds }
  if @flight is some(now) {
    later = now.seconds + seconds
    @flight = if later < now.route.seconds() { Flight { ..now, seconds: later } } else { none }
  }
}

fn begin(city: City?) {
  (@finished, @age, @flight) = (city, 0.0, none)
  is_newly_finished = city is not none and not play.just_raised.is_empty()
  if is_newly_finished and not Window.matches_media("(prefers-reduced-motion: reduce)") {
    take_off()
  }
}

pub view Plaque() {
  <div class="plaque">
    <div>
      <h2>{play.game.city.title}</h2>
      <p>
        "Sung in {play.game.strokes.with_noun("stroke", "strokes")}, "
        "with {play.tally.spilled.with_noun("grain", "grains")} spilled"
      </p>
      <ol aria-label="The order of building">
        for building in play.game.raised { <li>{building.title}</li> }
      </ol>
    </div>
    <button on.click={if @is_flying { @flight = none } else { take_off() }}>
      if @is_flying { "Land" } else { "Fly over" }
    </button>
    if play.game.city.next() is some(next) {
      <button class="primary" on.click={play.visit(next)}>"On to {next.title}"</button>
    }
  </div>
}
