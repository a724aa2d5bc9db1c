// Which footprints the still lines reach.
import ../plate/figure { Segment }
import ./cities { Building, Site }
import ./footprint { Footprint }

// A piece of line may clip a corner with both its ends outside, so it's looked at in this many
// steps. Each is about a pixel long.
const steps_per_piece = 16

pub fn crosses(lines: [Segment], footprint: Footprint) -> Bool {
  for line in lines {
    gap = (line.from - footprint.center).length()
    if gap > footprint.reach + (line.to - line.from).length() { continue }
    for step in 0..=steps_per_piece {
      if footprint.contains(line.from.mix(line.to, F64(step) / F64(steps_per_piece))) {
        return true
      }
    }
  }

  false
}

// The untried sites that the tried buildings would bring a line to, and that have none now.
pub fn gained(
  waiting: [Site],
  tried: [Building],
  present: [Segment],
  foretold: [Segment],
) -> List<Building> {
  claim every building: Building {
    result.has(building) == any site in waiting {
      site.building == building
        and not tried.has(building)
        and crosses(foretold, site.footprint)
        and not crosses(present, site.footprint)
    }
  }

  sites = waiting.filter(site => {
    not tried.has(site.building)
      and crosses(foretold, site.footprint)
      and not crosses(present, site.footprint)
  })

  sites.map(site => site.building)
}
