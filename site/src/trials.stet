// The buildings that the player is trying, and what they would do. No part of the game reads this.
import ./game/cities { Building }
import ./game/game { Bowing }
import ./game/reach
import ./plate/figure { Segment }
import ./play

pub var tried = List<Building>()

// Unlike the game, these stay the same from one frame to the next.
live raised = play.game.raised
live waiting = play.game.waiting()
live setup = play.game.trial_setup(play.tools, @tried)

pub live still_lines: List<Segment> = if @tried.is_empty() {
  []
} else {
  Bowing(@setup).figure.still_lines()
}

pub live in_reach = reach.gained(@waiting, @tried, play.still_lines, @still_lines)

pub fn toggle(building: Building) {
  if @tried.has(building) {
    @tried.retain(other => other != building)
  } else {
    @tried.push(building)
  }
}

pub fn end_all() { @tried = [] }

// A building can rise by a stroke, a release, an Undo or another tab's play.
task drop_risen {
  restart on @raised

  standing = copy @raised
  @tried.retain(building => not standing.has(building))
}
