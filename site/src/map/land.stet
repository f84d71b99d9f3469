// The hills, the streams and the rain, as the gauges tell of them.
import random
import ../rules/clock { Minute, time_text }
import ../rules/district { Gauge }
import ../rules/forecast { Reading }
import ./geometry

const river = "M -600 600 C -400 660 -200 630 -10 618 S 200 632 300 612 S 480 632 590 622 S 800 600 970 616 S 1300 660 1560 600"

table course(gauge: Gauge) -> Str {
  :kalu => "M 292 128 C 280 180 322 220 312 268 S 292 310 300 345 S 296 400 284 437 S 262 490 270 522 S 290 580 280 615"
  else  => "M 672 20 C 650 80 690 130 664 180 S 652 270 668 325 S 660 390 672 430 S 700 510 686 557 S 690 590 700 613"
}

pub view Hills() {
  live outlines = geometry.contours()

  <rect class="valley" width={geometry.width} height={geometry.height}/>
  for level, outline in @outlines key level {
    <path
      class="contour"
      d={outline}
      fill="hsl({172 - level * 3} {30 - level}% {11.0 + F64(level) * 1.25}%)"
    />
  }
  <path class="water" d={river} stroke-width="13"/>
  <radialGradient id="soak">
    <stop offset="0" stop-color="#ff7a3d" stop-opacity="0.55"/>
    <stop offset="1" stop-color="#ff7a3d" stop-opacity="0"/>
  </radialGradient>
}

// A slope glows as it soaks, and a stream widens as it rises.
pub view Wetness(reading: Reading, now: Minute) {
  gauge = reading.gauge
  level = reading.level(now)

  match gauge.ground {
    :slope => <circle
      cx={gauge.x}
      cy={gauge.y}
      r="165"
      fill="url(#soak)"
      opacity={((level - 110.0) / 170.0).clamp(0.0, 1.0)}
    />
    :stream => <path class="water" d={course(gauge)} stroke-width={level / 18.0}/>
  }
}

fn scatter(gauge: Gauge) -> List<(Int, Int)> {
  var rng = random.new(Int(gauge))
  List.filled_by(48, _ => (gauge.x + rng.between(-130, 130), gauge.y + rng.between(-140, 110)))
}

// There's a streak for each millimeter an hour.
pub view Rain(gauge: Gauge, rate: Int) {
  live streaks = scatter(gauge)

  for i, (x, y) in @streaks[..min(rate, @streaks.size)] key i {
    <path class="streak" d="M {x} {y} l -5 15" style.animation-delay="{i * -137}ms"/>
  }
}

pub fn level_text(reading: Reading, now: Minute) -> Text {
  guess = if reading.is_silent { "≈" } else { "" }
  "{guess}{reading.level(now).to_fixed(0)} {reading.gauge.ground.unit}"
}

pub view GaugeMark(reading: Reading, now: Minute) {
  gauge = reading.gauge
  state = if reading.is_silent {
    "silent since {time_text(reading.last_report)}"
  } else if reading.is_by_patrol {
    "read by the patrol"
  } else {
    "{reading.rate(now)} mm of rain an hour"
  }

  <g
    class="gauge"
    class.silent={reading.is_silent}
    transform="translate({gauge.x} {gauge.y})"
    data-tip="{gauge.title} gauge: {state}"
  >
    <path d="M 0 -11 C 4 -5 7 -2 7 2 A 7 7 0 0 1 -7 2 C -7 -2 -4 -5 0 -11"/>
    <text y="25">{level_text(reading, now)}</text>
    if reading.is_silent { <text y="42">"silent"</text> }
    if reading.is_by_patrol {
      <text class="by-patrol" y="-34">"read by "<tspan x="0" y="-17">"the patrol"</tspan></text>
    }
  </g>
}

// A flag at the post, with a line to the gauge that's read from there.
pub view PostMark(gauge: Gauge) {
  <g class="post" data-post={gauge.name}>
    <path class="tie" d="M {gauge.x} {gauge.y} L {geometry.at(gauge.post).text()}"/>
    <path class="flag" d="M {geometry.flag(gauge.post).text()} v -20 l -13 5 l 13 5"/>
  </g>
}
