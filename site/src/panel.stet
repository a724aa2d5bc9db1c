// The sheet beside the table, which lists the buildings and accounts for the sand.
import icons { Icon }
import ./game/cities { City }
import ./game/game { Progress }
import ./help { HelpButton }
import ./hints
import ./holds
import ./play
import ./start_again
import ./trials
import ./undoing
import ./viewpoint
import ./voice

pub view Title() {
  <header>
    <h1>"The City the Plate Sang"</h1>
    <button
      class="ghost icon"
      aria-label="Sound"
      aria-pressed={voice.is_on}
      on.click={voice.toggle()}
    >
      <Icon name={if voice.is_on { icons.volume_2 } else { icons.volume_x }}/>
    </button>
  </header>
}

pub view Cities() {
  <div class="cities" role="group" aria-label="Cities">
    for city in City.all {
      <button class="plain" aria-pressed={city == play.game.city} on.click={play.visit(city)}>
        {city.title}
        if play.has_finished(city) { <span class="tick">" ✓"</span> }
      </button>
    }
  </div>
}

pub view Controls() {
  live is_over = play.is_finished or play.spare < 0

  <div class="controls">
    <button disabled={@is_over} on.click={hints.ask()}><Icon name={icons.lightbulb}/>"Hint"</button>
    <button
      disabled={@is_over}
      aria-pressed={hints.play_on.running}
      on.click={if hints.play_on.running { hints.stand_back() } else { hints.play_on() }}
    >
      <Icon name={icons.music}/>"Play for me"
    </button>
    <button disabled={not play.can_undo} on.click={undoing.take_back()}>
      <Icon name={icons.undo_2}/>"Undo"
    </button>
    <button disabled={play.game.ticks == 0} on.click={start_again.ask()}>
      <Icon name={icons.rotate_ccw}/>"Start again"
    </button>
    <button aria-pressed={viewpoint.is_overhead} on.click={viewpoint.turn_view()}>
      <Icon name={icons.map}/>"From above"
    </button>
    <HelpButton/>
  </div>
}

pub view Buildings() {
  <section>
    <h2>"The plan"</h2>
    <p class="aim">"Herd enough sand on to each footprint, and its building will rise."</p>
    <ul class="buildings">
      for plot in play.progress key plot.site.building { <Plot plot={plot}/> }
    </ul>
  </section>
}

view Plot(plot: Progress) {
  building = plot.site.building

  <li class.raised={plot.is_raised} class.enough={plot.has_enough()}>
    <div class="name">{building.title}</div>
    <div class="count">
      if plot.is_raised { "raised" } else { "{plot.lying.with_commas()} of {building.grains}" }
    </div>
    if trials.in_reach.has(building) { <div class="reach">"comes in reach"</div> }
    <div class="bar"><div style.width="{plot.share() * 100.0}%"></div></div>
    if not plot.is_raised {
      <div class="toggles">
        <button
          class="try"
          aria-label="Try the {building.title}"
          aria-pressed={trials.tried.has(building)}
          on.click={trials.toggle(building)}
        >
          "Try"
        </button>
        <button
          class="hold"
          aria-label="Hold the {building.title}"
          aria-pressed={plot.is_held}
          on.click={if plot.is_held { holds.release(building) } else { holds.hold(building) }}
        >
          "Hold"
        </button>
      </div>
    }
  </li>
}

pub view Ledger() {
  live shares = [
    ("Loose", play.tally.loose),
    ("Built in", play.tally.built),
    ("Spilled", play.tally.spilled),
  ]

  <section class="ledger">
    <h2>"{play.game.city.sand.with_commas()} grains"</h2>
    <div class="bar">
      for (fate, count) in @shares key fate { <div style.flex-grow={count}></div> }
    </div>
    <dl>
      for (fate, count) in @shares key fate {
        <div><dt>{fate}</dt><dd>{count.with_commas()}</dd></div>
      }
    </dl>
    if not play.is_finished {
      <p class="spare" class.short={play.spare < 0}>
        if play.spare < 0 {
          "{(-play.spare).with_commas()} too few to finish"
        } else {
          "{play.spare.with_commas()} to spare"
        }
      </p>
    }
  </section>
}
