// The drill's time, which is counted in whole minutes from dusk.

pub type Minute = Int

const dusk_hour = 18

// The drill ends at six in the morning.
pub const dawn = 12 * 60

pub fn time_text(minute: Minute) -> Text {
  of_day = (dusk_hour * 60 + minute).floor_mod(24 * 60)
  "{(of_day / 60).zero_pad(2)}:{(of_day % 60).zero_pad(2)}"
}

pub fn span_text(minutes: Int) -> Text {
  if minutes < 60 { return "{minutes} min" }
  if minutes % 60 == 0 { "{minutes / 60} h" } else { "{minutes / 60} h {minutes % 60} min" }
}

expect [0, 65, 360, dawn, -10].map(time_text) == ["18:00", "19:05", "00:00", "06:00", "17:50"]
expect [0, 59, 60, 135].map(span_text) == ["0 min", "59 min", "1 h", "2 h 15 min"]
