// Inputs that several modules' tests share.

import ./weather { Hour }

// A dark, dry hour with a light wind, and the pump off.
pub fn hour_at(air_celsius: F64) -> Hour {
  Hour {
    air_celsius,
    wind_metres_per_second: 2.5,
    sun_watts_per_square_metre: 0.0,
    precipitation_millimetres: 0.0,
    bottom_water_celsius: 3.0,
    is_pump_on: false,
  }
}

pub fn pumping_at(air_celsius: F64) -> Hour { Hour { ..hour_at(air_celsius), is_pump_on: true } }

pub fn snowing_at(air_celsius: F64) -> Hour {
  Hour { ..hour_at(air_celsius), precipitation_millimetres: 3.0 }
}

type Air = Int where -60 <= it <= 50
type Wind = Int where 0 <= it <= 60
type Sun = Int where 0 <= it <= 1400
type Precipitation = Int where 0 <= it <= 200
type BottomWater = Int where 0 <= it <= 30

// Generates hours from the whole of each reading's range.
pub data AnyHour {
  air: Air,
  wind: Wind,
  sun: Sun,
  precipitation: Precipitation,
  bottom_water: BottomWater,
  is_pump_on: Bool,
}

pub fn AnyHour.hour(self) -> Hour {
  Hour {
    air_celsius: F64(@air),
    wind_metres_per_second: F64(@wind),
    sun_watts_per_square_metre: F64(@sun),
    precipitation_millimetres: F64(@precipitation),
    bottom_water_celsius: F64(@bottom_water),
    is_pump_on: @is_pump_on,
  }
}
