// A chart for each gauge: its level so far, where that's heading, and the limits of its roads.
import ../map/land
import ../rules/clock { Minute, dawn, time_text }
import ../rules/drill { Drill }
import ../rules/forecast { Reading }
import ../rules/ground { step_minutes }
import ../rules/risk

// The charts share one scale, on which a unit across is a minute and a unit up is a mm or a cm.
const top_level = 320

fn height_of(level: F64) -> Text { (F64(top_level) - level).to_fixed(0) }

fn trace_between(levels: [F64], from: Minute, until: Minute) -> Text {
  var points = List<Text>()
  for step in from / step_minutes..=until / step_minutes {
    points.push("{step * step_minutes},{height_of(levels[step])}")
  }

  points.join(" ")
}

pub view Gauges(drill: Drill) {
  <div class="gauges">
    for reading in drill.forecast.readings { <GaugeChart drill={drill} reading={reading}/> }
  </div>
}

view GaugeChart(drill: Drill, reading: Reading) {
  gauge = reading.gauge

  <figure class.silent={reading.is_silent} data-gauge={gauge.name}>
    <figcaption>
      <strong>{gauge.title}</strong>
      <span class="level time">{land.level_text(reading, drill.now)}</span>
      <span class="rate time">
        if reading.is_silent {
          "silent since {time_text(reading.last_report)}"
        } else if reading.is_by_patrol {
          "read by the patrol"
        } else {
          "rain {reading.rate(drill.now)} mm/h"
        }
      </span>
    </figcaption>
    <svg
      viewBox="0 0 {dawn} {top_level}"
      preserveAspectRatio="none"
      role="img"
      aria-label="{gauge.title}, from dusk to dawn"
    >
      <rect class="future" x={drill.now} width={dawn - drill.now} height={top_level}/>
      for (road, limit) in gauge.limits() key road {
        <g
          class="risk-{risk.of_road(drill, road).name}"
          data-tip="{road.title} closes at {limit} {gauge.ground.unit}"
        >
          <path class="reach" d="M 0 {top_level - limit} H {dawn}"/>
          <path class="limit" d="M 0 {top_level - limit} H {dawn}"/>
        </g>
      }
      <polyline class="reported" points={trace_between(reading.levels, 0, reading.last_report)}/>
      <polyline
        class="assumed"
        points={trace_between(reading.levels, reading.last_report, drill.now)}
      />
      <polyline class="forecast" points={trace_between(reading.levels, drill.now, dawn)}/>
    </svg>
  </figure>
}
