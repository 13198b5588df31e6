// The sky and the far forest, which show the weather.
import random
import ../rules/calendar { Weather }
import ../rules/karst { surface_y }
import ./brush {
  Pen, band, between, bumps, dot, glow, horizon, line, oval, point, polygon, stratum, wash,
}

table sky_colors(weather: Weather) -> (Str, Str) {
  :rain    => ("#4f8ea3", "#d5e6cf")
  :storm   => ("#2b3f55", "#8aa7a8")
  :mist    => ("#84aebd", "#f3ecd8")
  :dry     => ("#58a3c9", "#fbe3a8")
  :drought => ("#c9623c", "#fcd588")
}

table forest_color(weather: Weather) -> Str {
  :rain or :storm => "rgb(28 88 72 / 0.36)"
  :mist           => "rgb(70 120 110 / 0.26)"
  :dry            => "rgb(112 112 52 / 0.32)"
  :drought        => "rgb(140 70 36 / 0.3)"
}

// How bright the sun is, and how many clouds and raindrops there are.
table conditions(weather: Weather) -> (F64, Int, Int) {
  :rain    => (0.25, 22, 110)
  :storm   => (0.0, 40, 300)
  :mist    => (0.45, 18, 0)
  :dry     => (0.85, 7, 0)
  :drought => (1.0, 0, 0)
}

pub fn paint_sky(pen: Pen, weather: Weather) {
  (high, low) = sky_colors(weather)
  (sunshine, clouds, _) = conditions(weather)
  wash(pen, band(-horizon, surface_y + 10.0), 0.0, surface_y - 20.0, [high, low])

  sun = point(290.0, 78.0)
  glow(pen, sun, 190.0, "255 244 205", 0.7 * sunshine)
  dot(pen, sun, 16.0 + 16.0 * sunshine, "rgb(255 250 228 / {sunshine})")
  for cloud in 0..clouds { paint_cloud(pen, cloud) }

  for row in 0..3 {
    level = surface_y - 50.0 + 17.0 * F64(row)
    treetops = stratum(surface_y + 10.0, x => {
      level
        + 12.0 * bumps(x / 95.0 + 4.0 * F64(row))
        - 8.0 * (x / 15.0 + bumps(x / 40.0) + F64(row)).sin().abs()
    })

    polygon(pen, treetops, forest_color(weather))
  }
}

fn paint_cloud(pen: Pen, cloud: Int) {
  var rng = random.stream(8, cloud)
  center = point(between(edit rng, -1100.0, 1100.0), between(edit rng, 10.0, 140.0))
  for _ in 0..6 {
    puff = center + point(between(edit rng, -60.0, 60.0), between(edit rng, -9.0, 9.0))
    oval(
      pen,
      puff,
      between(edit rng, 40.0, 90.0),
      between(edit rng, 5.0, 12.0),
      "rgb(255 255 255 / 0.08)",
    )
  }
}

pub fn paint_rain(pen: Pen, weather: Weather, seconds: F64) {
  var rng = random.new(2)
  (_, _, raindrops) = conditions(weather)
  for _ in 0..raindrops {
    fallen = (rng.float() + seconds * between(edit rng, 0.8, 1.2)).floor_mod(1.0)
    drop =
      point(between(edit rng, -1000.0, 1050.0) - 70.0 * fallen, surface_y - 350.0 * (1.0 - fallen))
    line(pen, [drop, drop + point(2.8, -14.0)], 1.0, "rgb(230 245 255 / 0.42)")
  }
}
