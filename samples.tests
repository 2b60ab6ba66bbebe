// The hours, columns and sites that several modules' tests share. Whole lakes are in
// sample_lakes.tests.

import ./column { Column, Layer, Material, Micrometres }
import ./forecast { ForecastDay, ForecastHour }
import ./grid { Point }
import ./site { Cover, Pump, Site }
import ./weather { Hour }

// A dark, dry hour with a light wind, and the pump off.
pub fn hour_at(air_celsius: F64) -> Hour {
  Hour {
    air_celsius,
    wind_metres_per_second: 2.5,
    sun_watts_per_square_metre: 0.0,
    precipitation_millimetres: 0.0,
    bottom_water_celsius: 3.0,
    is_pump_on: false,
  }
}

pub fn pumping_at(air_celsius: F64) -> Hour { Hour { ..hour_at(air_celsius), is_pump_on: true } }

pub fn snowing_at(air_celsius: F64) -> Hour {
  Hour { ..hour_at(air_celsius), precipitation_millimetres: 3.0 }
}

// A dark, dry day at -5 degrees and 10 cents a kWh, with the pump left to the plan.
pub fn free_day(size: Size = 24) -> ForecastDay {
  hour = ForecastHour {
    air_celsius: -5.0,
    wind_metres_per_second: 3.0,
    sun_watts_per_square_metre: 0.0,
    precipitation_millimetres: 0.0,
    bottom_water_celsius: 3.0,
    price: 1000,
    pump: :free,
  }

  ForecastDay { hours: List.filled(size, hour) }
}

type Air = Int where -60 <= it <= 50
type Wind = Int where 0 <= it <= 60
type Sun = Int where 0 <= it <= 1400
type Precipitation = Int where 0 <= it <= 200
type BottomWater = Int where 0 <= it <= 30

// Generates hours from the whole of each reading's range.
pub data AnyHour {
  air: Air,
  wind: Wind,
  sun: Sun,
  precipitation: Precipitation,
  bottom_water: BottomWater,
  is_pump_on: Bool,
}

pub fn AnyHour.hour(self) -> Hour {
  Hour {
    air_celsius: F64(@air),
    wind_metres_per_second: F64(@wind),
    sun_watts_per_square_metre: F64(@sun),
    precipitation_millimetres: F64(@precipitation),
    bottom_water_celsius: F64(@bottom_water),
    is_pump_on: @is_pump_on,
  }
}

// A column with no slush.
pub fn dry_column(
  black_ice: Micrometres,
  snow_ice: Micrometres = 0,
  snow: Micrometres = 0,
) -> Column {
  Column.dry(black_ice, snow_ice, snow) else panic("the test's snow lies on ice")
}

// Turns layers into pairs, which are shorter to write out.
pub fn stack(layers: [Layer]) -> List<(Material, Int)> {
  layers.map(layer => (layer.material, layer.thickness))
}

pub fn at(east: F64, north: F64) -> Point { Point { east, north } }

pub fn rectangle(west: F64, south: F64, east: F64, north: F64) -> List<Point> {
  [at(west, south), at(east, south), at(east, north), at(west, north)]
}

// The site in README.md's example. It's a lake north of a straight shore, with a hole of 4 by 3
// metres at the end of an 8 metre dock.
pub fn example_site() -> Site {
  Site {
    shoreline: rectangle(-500.0, 0.0, 500.0, 800.0),
    dock: rectangle(-1.0, -2.0, 1.0, 8.0),
    hole: rectangle(-2.0, 8.0, 2.0, 11.0),
    pump: Pump { position: at(0.0, 9.0), litres_per_second: 20.0, heading_degrees: none },
    first_cover: Cover { black_ice: 100_000, snow_ice: 0, snow: 0 },
  }
}

// The same place with 20 cm of ice, and a pump that's small enough for quick tests. It reaches 5
// metres.
pub fn small_site() -> Site {
  Site {
    ..example_site(),
    pump: Pump { ..example_site().pump, litres_per_second: 4.0 },
    first_cover: Cover { black_ice: 200_000, snow_ice: 0, snow: 0 },
  }
}
