// The day from start to finish: what the sweeper is doing, and its hopper and its tank.
import icons { Icon }
import ../plan/route { Route }
import ../town/signs { clock_text }
import ../town/sweeper { Load }
import ./load_colors { LoadColors }
import ./progress { load_before, progress_at }
import ./viewing

pub view Timeline(route: Route) {
  (some(first), some(last)) = (route.steps.first(), route.steps.last()) else return
  now = viewing.time else first.start
  load = progress_at(route, now)?.load else Load {}

  <div class="timeline">
    <PlayButtons route={route}/>
    <div class="track">
      <Chart route={route} start={first.start} end={last.end}/>
      <input
        type="range"
        aria-label="Time of day"
        aria-valuetext={clock_text(now)}
        min={first.start / 60}
        max={last.end.ceil_div(60)}
        value={now / 60}
        on.input={viewing.show_time((value * 60).clamp(first.start, last.end))}
      />
      <Ticks start={first.start} end={last.end}/>
    </div>
    <div class="gauges">
      <b>{clock_text(now)}</b>
      <span class="hopper">
        <i class="swatch"></i>"Hopper {route.sweeper.settings.hopper_percent(load)}%"
      </span>
      <span class="water">
        <i class="swatch"></i>"Water {route.sweeper.settings.water_percent(load)}%"
      </span>
    </div>
  </div>
}

view PlayButtons(route: Route) {
  fn toggle() {
    if viewing.play.running { return viewing.show_time(viewing.time) }
    viewing.play(route.steps.map(step => (step.start, step.end)))
  }

  <div class="play-buttons">
    <button
      class="primary icon"
      aria-label={if viewing.play.running { "Pause" } else { "Play the route" }}
      on.click={toggle()}
    >
      <Icon name={if viewing.play.running { icons.pause } else { icons.play }}/>
    </button>
    <button
      class="ghost icon"
      aria-label="Show the whole route"
      data-tip="Show the whole route"
      disabled={viewing.time is none}
      on.click={viewing.show_time(none)}
    >
      <Icon name={icons.square}/>
    </button>
  </div>
}

// Across is in seconds. Down is in percent from full, with the steps in a band underneath.
view Chart(route: Route, start: Int, end: Int) {
  <svg viewBox="{start} -5 {end - start} 135" preserveAspectRatio="none" aria-hidden="true">
    <rect class="backdrop" x={start} y="0" width={end - start} height="100"/>
    <Levels route={route}/>
    if viewing.time is some(now) { <line class="now" x1={now} x2={now} y1="-5" y2="130"/> }
  </svg>
}

view Levels(route: Route) {
  colors = LoadColors(route)

  for i, step in route.steps key i {
    <rect
      class="band load-{colors.of_step(i)}"
      class.lifted={step.swept is none}
      x={step.start}
      y="110"
      width={step.end - step.start}
      height="20"
    />
  }
  <polyline
    class="hopper"
    points={level_points(route, load => route.sweeper.settings.hopper_percent(load))}
  />
  <polyline
    class="water"
    points={level_points(route, load => route.sweeper.settings.water_percent(load))}
  />
}

fn level_points(route: Route, percent: fn(Load) -> Int) -> Text {
  var points = List<Text>()
  for i, step in route.steps {
    // As on the gauges, a load stays until the sweeper leaves the yard.
    if i > 0 and step.leaves_yard {
      points.push("{step.start},{100 - percent(route.steps[i - 1].load)}")
    }

    points.push("{step.start},{100 - percent(load_before(route, i))}")
    points.push("{step.end},{100 - percent(step.load)}")
  }

  points.join(" ")
}

view Ticks(start: Int, end: Int) {
  gap = [600, 1800, 3600, 7200].first_where(seconds => end - start <= seconds * 4) else 14_400

  for tick in start.ceil_div(gap)..=end / gap {
    <time style.left="{F64(tick * gap - start) * 100.0 / F64(end - start)}%">
      {clock_text(tick * gap)}
    </time>
  }
}
