// The line above the plate, which says what's happening and what to try next.
import ./finale
import ./game/architect { Advice }
import ./game/cities { Building }
import ./hand
import ./hints
import ./plate/rim
import ./play
import ./voice

pub view Caption() {
  <p class="caption" role="status">{@words}</p>
}

live ready = play.progress.filter(plot => plot.is_ready()).map(plot => plot.site.building)

live words = if play.spare < 0 {
  "Too much sand has spilled to finish this city. {way_back()}"
} else if hints.play_on.running and not play.is_finished {
  "The architect has the bow. Press the rim to take it back."
} else if hand.is_bowing {
  while_bowing()
} else {
  between_strokes()
}

// The player is never sent to Undo while it's disabled.
tested claim play.can_undo or not @words.lower_ascii().contains("undo")

fn way_back() -> Str {
  if hand.is_bowing { return "Lift the bow." }
  if play.can_undo { "Undo, or start again." } else { "Start again." }
}

fn while_bowing() -> Text {
  if @ready.is_empty() and hints.advice is some(advice) { return spoken(advice) }
  if @ready.is_empty() {
    return "The {play.note.title}, at {voice.hertz.to_fixed(0)} Hz. Slide along the rim to steer."
  }

  "There’s enough sand on {listed(@ready)}. Lift the bow!"
}

fn between_strokes() -> Text {
  if finale.passing is some(building) { return story_of(building) }
  if play.is_finished { return "{play.game.city.title} is finished." }
  if hand.is_carrying {
    return "Set the clamp on the rim, and a still line will run to it."
  }

  if hints.ask.running { return "The architect is thinking…" }
  if hints.advice is some(advice) { return spoken(advice) }
  if hints.halt == :stumped {
    return "The architect’s best idea would spill too much. Try short strokes by hand."
  }

  if hints.halt == :resting {
    return "The architect rests after {hints.strokes_per_press} strokes. Carry on, or press Play for me again."
  }

  if hints.halt == :all_held {
    return "Every building that’s left is held. Release one to go on."
  }

  if play.loss == :unreadable {
    return "Your saved cities couldn’t be read, so they start afresh."
  }

  if play.loss == :unusable {
    return "The save of {play.game.city.title} couldn’t be used, so it starts afresh."
  }

  if play.has_caught_up { return "This is the city as you left it in another tab." }
  if not play.just_raised.is_empty() {
    return "You’ve raised {listed(play.just_raised)}. The weight bends every figure."
  }

  if play.game.strokes == 0 {
    return "Press and hold the plate’s rim to bow it. The sand will gather on the blue line."
  }

  tips[(play.game.strokes - 1) / strokes_per_tip % tips.size]
}

fn spoken(advice: Advice) -> Text {
  notes = advice.notches.map(notch => rim.note_at(notch).title).join(", then ")
  "For the {advice.toward.title}, hold each green mark for a second: {notes}."
}

const strokes_per_tip = 3

const tips = [
  "Each stretch of the rim has its own figure. Find a blue line that crosses a footprint.",
  "Try a building to see how it would bend the lines. Hold one to keep it from rising yet.",
  "Sand runs to the nearest line, so bunch it with one figure and carry it with the next.",
  "If no line goes your way, drag a red clamp to the rim for a new set of figures.",
  "Where a line runs off the rim, sand will follow it. Keep those strokes short.",
]

table story_of(building: Building) -> Str {
  :colonnade   => "The Colonnade, where the city walks in the evening."
  :rotunda     => "The Rotunda, which still hums if you stand in the middle."
  :observatory => "The Observatory, whose astronomers have mapped the studio ceiling."
  :harbour     => "The Harbour, at the very edge of the known world."
  :temple      => "The Temple, raised in memory of the grains that fell."
  :theatre     => "The Theatre, where every opera has ten notes."
  :campanile   => "The Campanile, whose bell is tuned to the plate."
  :gate        => "The Gate, which has never had a wall to go with it."
  :parliament  => "The Parliament, where everything settles in the end."
  :aqueduct    => "The Aqueduct, built along a line that once stood still."
}

fn listed(buildings: [Building]) -> Text {
  buildings.map(building => "the {building.title}").join(" and ")
}
