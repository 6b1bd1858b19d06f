// What the page tells a person about the moon, in numbers and words.
import math { tau }
import ./moon { Moon }
import ./rubble { Census }
import ./seasons { Season }
import ./world { World }

pub table Mood | words: Str {
  resting      | "At rest"
  sliding      | "Landslides"
  shedding     | "Shedding gravel"
  gone         | "No moon left"
}

pub data Reading { census: Census, rate: F64, mood: Mood, season: Season? }

pub fn Reading.of(world: World) -> Reading {
  body = world.moon
  Reading {
    census: body.rubble.census(),
    rate: body.spin.rate,
    mood: mood_of(body),
    season: world.season(),
  }
}

fn mood_of(body: Moon) -> Mood {
  if body.mass.is_spent() { return :gone }
  if body.lately_shed > 10.0 { return :shedding }
  if body.lately_slid > 10.0 { :sliding } else { :resting }
}

// At this many times life's speed, the gravity is that of rubble twice as dense as water.
const time_lapse = 1000.0

// How long one turn would take in life.
pub fn day_length(rate: F64) -> Text {
  if rate.abs() < 0.005 { return "endless" }
  minutes = (tau / rate.abs() * time_lapse / 60.0).round().to_int_clamped()
  "{minutes / 60} h {(minutes % 60).zero_pad(2)} min"
}

expect day_length(0.75) == "2 h 20 min"
expect day_length(-0.2) == "8 h 44 min"
expect day_length(0.86) == "2 h 02 min"
expect day_length(0.0) == "endless"
