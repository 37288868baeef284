// How fast a bed loses water, from the heat, the season and the size of its crop.
import math { pi, tau }
import time
import ./garden { Crop, Latitude }
import ./rain { Depth }

// An air temperature. Anything outside this range is a broken thermometer.
pub type Celsius = F64 where -90.0 <= it <= 60.0

// Bare soil and seedlings lose half as much as a lawn.
const seedling_thirst = 0.5

// How much a crop drinks compared with a lawn, `age` days after planting.
pub fn thirst(crop: Crop, age: Int) -> F64 {
  grown = F64(age.clamp(0, crop.days_to_grow)) / F64(crop.days_to_grow)
  seedling_thirst + (crop.full_thirst - seedling_thirst) * grown
}

// The millimeters that a day's sunlight above the atmosphere could evaporate (FAO-56, equation 21).
pub fn sunlight(latitude: Latitude, date: time.Date) -> F64 {
  season = tau * F64(date.day_of_year()) / 365.0
  nearness = 1.0 + 0.033 * season.cos()
  declination = 0.409 * (season - 1.39).sin()
  place = latitude.to_radians()

  // Near the poles the sun may not rise or set, and the clamp gives a day of 0 or 24 hours.
  sunset = (-place.tan() * declination.tan()).clamp(-1.0, 1.0).acos()
  height = sunset * place.sin() * declination.sin() + place.cos() * declination.cos() * sunset.sin()
  megajoules = 24.0 * 60.0 / pi * 0.082 * nearness * height
  0.408 * megajoules
}

// What a crop wants in one hour, by Oudin's formula, which needs only the temperature.
pub fn hourly_demand(sunlight_mm: F64, temperature: Celsius, crop_thirst: F64) -> Depth {
  lawn_mm_per_day = sunlight_mm * max(temperature + 5.0, 0.0) / 100.0
  micrometers = lawn_mm_per_day * crop_thirst * 1000.0 / 24.0
  micrometers.round().to_int() else panic("each factor is a small number")
}
