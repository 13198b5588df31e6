// The six years of a game. The weather is the same in every game, so a player can plan for it.

// `soak` is how damp the top of the soil is, and `soak_change` is added for each layer below it.
// `pocket` is how full the pockets in the rock are, and `heat` is water that the crown needs on
// top of what its leaves use.
pub table Weather | label: Str    | soak: Int | soak_change: Int | pocket: Int | heat: Size {
  rain            | "First rains" | 80        | -16              | 80          | 0
  storm           | "Storms"      | 100       | -16              | 100         | 0
  mist            | "Cool mists"  | 50        | -6               | 85          | 0
  dry             | "Dry season"  | 14        | 8                | 60          | 2
  drought         | "Drought"     | 0         | 3                | 15          | 9
}

pub const seasons_a_year = 4

pub const forecast: List<Weather> = [
  :rain, :storm, :mist, :dry,
  :rain, :storm, :dry, :drought,
  :rain, :storm, :mist, :dry,
  :rain, :dry, :drought, :drought,
  :rain, :storm, :mist, :dry,
  :drought, :drought, :drought, :drought,
]

pub const season_count = forecast.size

// Seasons count from 0. Once the last one has passed, the rains come back.
pub fn weather_in(season: Size) -> Weather { forecast.get(season) else :rain }

pub fn year_of(season: Size) -> Int { season / seasons_a_year + 1 }

// This is 0 during a drought, and none after the last.
pub fn seasons_until_drought(season: Size) -> Int? {
  forecast[min(season, season_count)..].find(:drought)
}

// How many seasons of drought follow one another, starting with this one.
pub fn drought_length(season: Size) -> Int {
  var end = season
  while weather_in(end) == :drought { end += 1 }
  end - season
}
