// What the results say about the danger of a place on the lake.

import ./column { Column }

// Every place on the lake has one of these. None of them means that it's safe to walk there.
pub type Hazard = open_water | thinned_ice | untested_ice

// Returns a warning to show beside the place, in English.
export fn Hazard.warning(self) -> Str {
  // Rule 4. No ice is called safe.
  claim result.starts_with("Danger: ")

  match self {
    :open_water => "Danger: open water."
    :thinned_ice => "Danger: the pump or chopping has thinned this ice. Keep off."
    :untested_ice => "Danger: this ice is only an estimate, and may not hold you."
  }
}

// Ice is thinned if it has less solid ice than the rest of the lake, by any amount. So is ice that
// has less black ice, since the snow ice that may have made up the thickness is weaker.
pub spec fn is_thinned(column: Column, undisturbed: Column) -> Bool {
  column.exact_ice() > 0
    and (column.exact_ice() < undisturbed.exact_ice() or column.black_ice < undisturbed.black_ice)
}

pub fn of(column: Column, undisturbed: Column) -> Hazard {
  claim (result is :open_water) == (column.exact_ice() == 0)
  claim (result is :thinned_ice) == is_thinned(column, undisturbed)

  if column.is_open() { return :open_water }

  is_weaker = column.ice() < undisturbed.ice() or column.black_ice < undisturbed.black_ice
  if is_weaker { :thinned_ice } else { :untested_ice }
}
