import ./samples { dry_column }

fn hazard_beside_lake(black_ice: Size, snow_ice: Size, snow: Size) -> Hazard {
  of(dry_column(black_ice, snow_ice, snow), dry_column(300, 100, 0))
}

test hazard_beside_lake {
  0, 0, 0         => :open_water
  300, 99, 500    => :thinned_ice
  299, 500, 0     => :thinned_ice
  300, 100, 0     => :untested_ice
  5_000_000, 0, 0 => :untested_ice
}

test "no hazard's name or warning speaks of safety" {
  hazard = each(Hazard.all)
  expect not "{hazard.name} {hazard.warning()}".lower_ascii().contains("safe")
}
