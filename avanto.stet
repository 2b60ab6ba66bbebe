// Works out how a pump and volunteers keep a swimming hole open in a frozen lake.

part plan, plan_rules, pump_change

import ./chopping { Chopping }
import ./column { Column, Layer }
import ./current
import ./forecast { ForecastDay, ForecastHour, PlanProblem }
import ./grid { Point, Square }
import ./hazard { Hazard }
import ./outline { Outline }
import ./patch { Patch, minutes_to_chop, patches_after }
import ./schedule
import ./site { Pump, Site, SiteProblem }
import ./trial_hole { TrialHole }
import ./upkeep
import ./weather { Hour, Reading }

// The lake's ice, as of the last hour that it was given.
pub type Lake {
  site: Site,
  patches: Map<Square, Patch>,
  // All the other squares have the same history, so they share one column.
  undisturbed: Column,
}
  // No result puts ice or open water on land or under the dock.
  claim every square, _ in @patches { @site.ground_at(square) is :water }
  // Rule 5. Each square gets its own share of the pump's heat, if the current covers it.
  claim every square, patch in @patches {
    identical(patch.pump_warmth, current.warmth_by_square(@site).get(square) else 0.0)
  }
  claim every square, _ in current.warmth_by_square(@site) {
    @site.ground_at(square) is not :water
      or @patches.get(square)?.role is some(:in_hole | :in_current)
  }
  // Rule 6. The squares that get chopped are always just those of the site's hole.
  claim every square in @site.hole_squares() { @patches.has(square) }
  claim every square, patch in @patches {
    (patch.role is :in_hole) == @site.hole_squares().has(square)
  }
  // Outside the current and the hole, a square is only followed while its ice differs.
  claim every square, patch in @patches {
    match patch.role {
      :in_hole => true
      :in_current => current.warmth_by_square(@site).has(square)
      :left_behind => patch.column != @undisturbed
    }
  }

spec fn Lake.column_at(self, square: Square) -> Column {
  @patches.get(square)?.column else @undisturbed
}

spec fn Lake.hole_patches(self) -> [Patch] { upkeep.hole_among(@patches.values()) }
spec fn Lake.hole_columns(self) -> [Column] { @hole_patches().map(patch => patch.column) }

// Starts a lake, with the site's first cover all over it.
export fn Lake.new(site: Site) -> Lake fails SiteProblem {
  // Rule 7. Just the impossible sites are refused.
  claim succeeds == site.is_possible()

  claim if succeeds { identical(result.site, site) }

  // The first cover is all over the lake.
  claim if succeeds {
    result.undisturbed.black_ice == site.first_cover.black_ice
      and result.undisturbed.exact_ice() == site.first_cover.black_ice + site.first_cover.snow_ice
      and result.undisturbed.exact_slush() == 0
      and result.undisturbed.snow == site.first_cover.snow
      and every _, patch in result.patches { identical(patch.column, result.undisturbed) }
  }

  if site.problem() is some(problem) { fail problem }
  column = site.first_cover.column() else panic("the site has been checked")
  patches = upkeep.patches_for(site, current.warmth_by_square(site), column)
  Lake { site, patches, undisturbed: column }
}

// The first reading that's out of range. `hour` is its position in the list, counted from 0.
pub data BadHour { hour: Int, reading: Reading }

// Takes the lake through some hours, in order. If any of them is bad, none of them passes.
export fn Lake.pass_hours(edit self, hours: [Hour]) fails BadHour {
  // Rule 7. An impossible entry is refused, and leaves the lake as it was.
  claim succeeds == every hour in hours { hour.is_possible() }
  claim if fails { identical(self, old self) }

  // The refusal names the first bad hour, and a reading that's wrong in it.
  claim if fails BadHour { hour: at, reading } {
    0 <= at < hours.size
      and not hours[at].is_in_range(reading)
      and every hour in hours[..at] { hour.is_possible() }
  }

  // Weather never moves the hole or the current.
  claim identical(@site, old @site) and every square, _ in @patches { (old @patches).has(square) }
  claim every square, before in old @patches {
    match @patches.get(square) {
      some(after) => after.role == before.role and identical(after.pump_warmth, before.pump_warmth)
      none => before.role is :left_behind
    }
  }

  // Rules 4 and 8. Each followed square has the ice that the hours give it, even if it's forgotten.
  claim if succeeds {
    every square, before in old @patches {
      identical(@column_at(square), before.after_all(hours).column)
    }
  }

  // Each square of the hole gets every hour, in order, just as a plan expects.
  claim if succeeds {
    identical(@hole_patches(), patches_after(old @hole_patches(), hours))
  }

  for at, hour in hours {
    if hour.bad_reading() is some(reading) { fail BadHour { hour: at, reading } }
  }

  for at, hour in hours {
    // The hole has had just the hours so far.
    invariant identical(@hole_patches(), patches_after(old @hole_patches(), hours[..at]))
    invariant every square, before in old @patches {
      @patches.get(square) is some(now) and identical(now, before.after_all(hours[..at]))
    }

    hour.act_on(edit @undisturbed, 0.0)
    upkeep.pass_hour(edit @patches, hour)
  }

  upkeep.forget_recovered(edit @patches, @undisturbed)
}

// Returns the work that it would take to clear the swimming hole now.
export fn Lake.chopping_work(self) -> Chopping {
  claim result.is_work_for(@hole_columns())
  claim result.minutes == minutes_to_chop(@hole_patches())
  claim (result.minutes > 0)
    == any _, patch in @patches { patch.role is :in_hole and not patch.column.is_open() }

  chopping.work_for(upkeep.copy_hole(@patches).map(patch => patch.column))
}

// Has the volunteers clear the swimming hole, and returns the work that it took.
export fn Lake.chop(edit self) -> Chopping {
  // Rule 6. Chopping clears the whole hole and nothing else.
  claim every square, before in old @patches {
    @patches.get(square) is some(after)
      and if before.role is :in_hole { after.column.is_open() } else { identical(after, before) }
  }

  claim identical(@undisturbed, old @undisturbed) and identical(@site, old @site)
  claim every square, _ in @patches { (old @patches).has(square) }

  // The work that's reported is what was cleared.
  claim result.is_work_for(old @hole_columns())

  work = @chopping_work()
  for _, edit patch in @patches {
    if patch.role is :in_hole { patch.column = Column.open_water() }
  }

  work
}

// One column of the lake. Its layers are listed from the bottom up, and add up to `total`, which is
// in micrometres. Open water has none.
pub data Profile { layers: List<Layer>, total: Int, hazard: Hazard }

// Says whether this is a true picture of a column, in a lake that has this undisturbed ice.
spec fn Profile.shows(self, ice: Column, undisturbed: Column) -> Bool {
  // Rules 1 and 2. The layers are in order, and add up to the total.
  column.is_in_order(@layers)
    and @layers.sum(layer => layer.thickness) == @total
    and ice.is_made_of(@layers)
    and (@hazard is :open_water) == (@total == 0)
    and (@hazard is :thinned_ice) == hazard.is_thinned(ice, undisturbed)
}

pub type Spot = off_map | land | dock | lake(Profile)

// Returns what's in the square that a point is in.
export fn Lake.spot_at(self, point: Point) -> Spot {
  // Water is never shown as land or dock, and it's shown with its own column.
  claim (result is :off_map) == not point.is_on_map()
  claim match result {
    :off_map => true
    :land => @site.ground_at(point.square()) is :land
    :dock => @site.ground_at(point.square()) is :dock
    :lake(profile) => @site.ground_at(point.square()) is :water
      and profile.shows(@patches.get(point.square())?.column else @undisturbed, @undisturbed)
  }

  if not point.is_on_map() { return :off_map }

  square = point.square()
  match @site.ground_at(square) {
    :land => :land
    :dock => :dock
    :water => :lake(@profile_of(@patches.get(square)?.column else @undisturbed))
  }
}

// Returns the column that the lake has wherever the pump and the volunteers don't reach.
export fn Lake.undisturbed_profile(self) -> Profile {
  claim result.shows(@undisturbed, @undisturbed)

  @profile_of(@undisturbed)
}

fn Lake.profile_of(self, ice: Column) -> Profile {
  Profile { layers: ice.layers(), total: ice.total(), hazard: hazard.of(ice, @undisturbed) }
}

// All of the open water, which may be in several pools. It leaves out what's under the dock.
pub data Shape { square_metres: F64, outlines: List<Outline> }

// It's `unbounded` when the undisturbed lake has no ice, so that the opening has no edge.
pub type Opening = closed | open(Shape) | unbounded

// Returns the shape of the open water.
export fn Lake.opening(self) -> Opening {
  spec open_count = @patches.values().count(patch => patch.column.is_open())

  // Open water is never reported as closed.
  claim match result {
    :unbounded => @undisturbed.is_open()
    :closed => not @undisturbed.is_open() and open_count == 0
    :open(shape) => not @undisturbed.is_open()
      and open_count > 0
      and shape.square_metres == F64(open_count) * 0.0625
  }

  if @undisturbed.is_open() { return :unbounded }

  var open = Set<Square>()
  for square, patch in @patches {
    invariant every found in open { not _rest.has(found) }
    invariant open.size + _rest.entry_list().count(entry => entry.value.column.is_open())
      == open_count

    if patch.column.is_open() { open.add(square) }
  }

  if open.is_empty() { return :closed }
  :open(Shape {
    square_metres: F64(open.size) * grid.square_area,
    outlines: outline.trace_all(open),
  })
}

// A square of thinned ice. `ice` is the thickness of all its solid ice, and `black_ice` of the
// stronger part of that, in micrometres.
pub data ThinnedSquare { square: Square, ice: Int, black_ice: Int }

// Lists every square whose ice is thinner than the undisturbed ice, or has less black ice. Ice that
// isn't listed may be dangerous too.
export fn Lake.thinned_ice(self) -> List<ThinnedSquare> {
  // Rule 4. No thinned ice is left out.
  claim every square, patch in @patches {
    if hazard.is_thinned(patch.column, @undisturbed) {
      any listed in result { listed.square == square }
    }
  }

  // Nothing else is listed, and each square is listed with its own thicknesses.
  claim every listed in result {
    @patches.get(listed.square) is some(patch)
      and hazard.is_thinned(patch.column, @undisturbed)
      and listed.ice == patch.column.exact_ice()
      and listed.black_ice == patch.column.black_ice
  }

  // A caller can count the squares to get their area.
  claim result.size
    == @patches.values().count(patch => hazard.is_thinned(patch.column, @undisturbed))

  @patches.filter_map((square, patch) => {
    if hazard.of(patch.column, @undisturbed) is not :thinned_ice { return none }
    ThinnedSquare { square, ice: patch.column.ice(), black_ice: patch.column.black_ice }
  })
}
