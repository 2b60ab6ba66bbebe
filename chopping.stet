// Estimates the work of clearing the swimming hole by hand.

import ./column { Column }
import ./grid

// The work of clearing the hole. Every number is 0 if it's already clear.
pub data Chopping {
  // How much of the hole is covered.
  square_metres: F64,
  // The most solid ice in any one column, in micrometres.
  thickest_ice: Int,
  // All the ice, slush and snow that has to be lifted out, rounded up.
  kilograms: Int,
  // How long it takes one volunteer, rounded up.
  minutes: Int,
}

// A column's weight is in milligrams per square metre, and a square is a sixteenth of that.
const weight_per_kilogram = 16_000_000

// These rates are guesses. Even a thin skin has to be broken up and skimmed, at a square metre a
// minute, and then a volunteer cuts and lifts 20 kilograms a minute.
const squares_skimmed_per_minute = 16
const kilograms_lifted_per_minute = 20

// Says whether this is the work of clearing these columns.
pub spec fn Chopping.is_work_for(self, columns: [Column]) -> Bool {
  covered = columns.count(column => not column.is_open())
  weight = columns.sum(column => column.exact_weight())
  (every column in columns { column.exact_ice() <= @thickest_ice })
    and (@thickest_ice == 0 or any column in columns { column.exact_ice() == @thickest_ice })
    and @square_metres == F64(covered) * 0.0625
    and (@kilograms - 1) * 16_000_000 < weight <= @kilograms * 16_000_000
    and @minutes == exact_minutes(columns)
}

// How long it takes to clear these columns, at the rates in NOTES.md.
pub spec fn exact_minutes(columns: [Column]) -> Int {
  columns.count(column => not column.is_open()).ceil_div(16)
    + columns.sum(column => column.exact_weight()).ceil_div(16_000_000).ceil_div(20)
}

// Returns the work of clearing one square for each of these columns.
pub fn work_for(columns: [Column]) -> Chopping {
  claim result.is_work_for(columns)

  // Ice is never rounded down to no work, and clear water takes none.
  claim (result.minutes > 0) == columns.any(column => not column.is_open())

  covered = columns.count(column => not column.is_open())
  weight = columns.sum(column => column.weight())
  Chopping {
    square_metres: F64(covered) * grid.square_area,
    thickest_ice: columns.map(column => column.ice()).max() else 0,
    kilograms: weight.ceil_div(weight_per_kilogram),
    minutes: minutes_for(covered, weight),
  }
}

// Returns how long it takes to clear some covered squares, given the sum of their columns' weights.
pub fn minutes_for(covered: Int, weight: Int) -> Int {
  covered.ceil_div(squares_skimmed_per_minute)
    + weight.ceil_div(weight_per_kilogram).ceil_div(kilograms_lifted_per_minute)
}
