// The card models of the city that's on the table, and how far each has risen.
import ./finale
import ./game/cities { Building, Site }
import ./geometry { eased }
import ./model/model
import ./model/town
import ./play
import ./scene/skyline { Rising }

const rising_seconds = 1.8

// How many seconds each building that stands has been rising for.
var ages = Map<Building, F64>()

live city = play.game.city
pub live landmarks = @city.sites().map(site => Frozen.of(model.model_on(site)))
pub live lots = town.lots_of(@city)
live houses = List.filled_by(@lots.size, i => Frozen.of(town.model_on(@lots[i], i)))

pub live standing = (rising_landmarks() + rising_houses()).filter(rising => rising.growth > 0.0)

pub fn pass_time(seconds: F64) {
  @ages = Map.of(play.game.raised, building => {
    (building, min((@ages.get(building) else 0.0) + seconds, rising_seconds))
  })
}

pub fn growth_of(site: Site) -> F64 { eased((@ages.get(site.building) else 0.0) / rising_seconds) }

fn rising_landmarks() -> List<Rising> {
  sites = @city.sites()
  List.filled_by(sites.size, i => {
    Rising { model: @landmarks[i], footprint: sites[i].footprint, growth: growth_of(sites[i]) }
  })
}

// The town goes up in a wave, from the middle outward.
fn rising_houses() -> List<Rising> {
  if not play.is_finished { return [] }
  List.filled_by(@lots.size, i => {
    growth = eased(finale.age - 0.6 - 2.5 * @lots[i].center.length())
    Rising { model: @houses[i], footprint: @lots[i], growth }
  })
}
