// One column of the lake's cover, from the underside of the ice to the top of the snow.
//
// Thicknesses are in micrometres, heat is in joules per square metre, and weights are in milligrams
// per square metre, which is a density in kilograms per cubic metre times a thickness.

pub type Micrometres = Int where it >= 0
pub type Joules = Int where it >= 0

// What a layer is made of. Black ice is frozen lake water, and snow ice is frozen slush.
// `heat_to_melt` is for one micrometre, at 334 kJ for each kilogram that's frozen.
pub table Material | density: Int | heat_to_melt: Int {
  black_ice        | 917          | 306
  snow_ice         | 900          | 300
  slush            | 900          | 100
  snow             | 300          | 100
}

// One layer of a column. Its thickness is in micrometres.
pub data Layer { material: Material, thickness: Int }

// What's left of one flood: its slush, and the crust of snow ice that has frozen over that.
type Flood { slush: Micrometres, crust: Micrometres }

// The fields are in order from the bottom up, and so are the floods.
pub type Column {
  pub readonly black_ice: Micrometres,
  snow_ice: Micrometres,
  floods: List<Flood>,
  pub readonly snow: Micrometres,
}
  // Slush and snow always rest on ice.
  claim if @black_ice + @snow_ice == 0 { @floods.is_empty() and @snow == 0 }
  claim every flood in @floods { flood.slush > 0 }
  claim every at in 0..@floods.size - 1 { @floods[at].crust > 0 }
  // Rule 3. Nothing but a flood makes slush.
  claim every method except [flood] { @exact_slush() <= old @exact_slush() }
  // Rule 8. Nothing but melting takes anything away, and each melt claims that its heat paid.
  claim every method except [melt_from_above, melt_from_below] {
    @heat_to_melt_all() >= old @heat_to_melt_all()
  }

pub fn Column.open_water() -> Column { Column { black_ice: 0, snow_ice: 0, floods: [], snow: 0 } }

// Returns none if there's snow but no ice for it to lie on.
pub fn Column.dry(black_ice: Micrometres, snow_ice: Micrometres, snow: Micrometres) -> Column? {
  if black_ice == 0 and snow_ice == 0 and snow > 0 { return none }
  Column { black_ice, snow_ice, floods: [], snow }
}

pub fn Column.is_open(self) -> Bool {
  claim result == (@exact_ice() + @exact_slush() + @snow == 0)

  @black_ice == 0 and @snow_ice == 0
}

pub fn Column.has_slush(self) -> Bool { not @floods.is_empty() }

// Returns the thickness of all the solid ice, of both kinds.
pub fn Column.ice(self) -> Int { @black_ice + @snow_ice + @floods.sum(flood => flood.crust) }

pub fn Column.slush(self) -> Int { @floods.sum(flood => flood.slush) }

pub fn Column.total(self) -> Int { @ice() + @slush() + @snow }

// The same amounts for claims, whose sums can't overflow.
pub spec fn Column.exact_ice(self) -> Int { @black_ice + @snow_ice + crust_in(@floods) }
pub spec fn Column.exact_slush(self) -> Int { slush_in(@floods) }
spec fn crust_in(floods: [Flood]) -> Int { floods.sum(flood => flood.crust) }
spec fn slush_in(floods: [Flood]) -> Int { floods.sum(flood => flood.slush) }

// The joules that it would take to melt all of a column.
spec fn Column.heat_to_melt_all(self) -> Int {
  306 * @black_ice + 300 * (@exact_ice() - @black_ice) + 100 * (@exact_slush() + @snow)
}

// Rule 1, for layers that are listed from the bottom up.
pub spec fn is_in_order(layers: [Layer]) -> Bool {
  every at, layer in layers {
    layer.thickness > 0
      and if at == 0 {
        layer.material is :black_ice | :snow_ice
      } else {
        may_lie_on(layer.material, layers[at - 1].material)
      }
  }
}

spec fn may_lie_on(upper: Material, lower: Material) -> Bool {
  upper != lower and upper is not :black_ice and lower is not :snow
}

spec fn thickness_of(material: Material, layers: [Layer]) -> Int {
  layers.sum(layer => if layer.material == material { layer.thickness } else { 0 })
}

// Says whether the layers have as much of each material as the column does.
pub spec fn Column.is_made_of(self, layers: [Layer]) -> Bool {
  thickness_of(:black_ice, layers) == @black_ice
    and thickness_of(:snow_ice, layers) == @exact_ice() - @black_ice
    and thickness_of(:slush, layers) == @exact_slush()
    and thickness_of(:snow, layers) == @snow
}

// Lists the layers from the bottom up.
pub fn Column.layers(self) -> List<Layer> {
  claim is_in_order(result) and @is_made_of(result)
  claim result.sum(layer => layer.thickness) == @exact_ice() + @exact_slush() + @snow

  var layers = List<Layer>()
  add_layer(edit layers, :black_ice, @black_ice)
  add_layer(edit layers, :snow_ice, @snow_ice)
  for at, flood in @floods {
    invariant is_in_order(layers)
    invariant layers.sum(layer => layer.thickness)
      == @black_ice + @snow_ice + crust_in(@floods[..at]) + slush_in(@floods[..at])
    invariant thickness_of(:black_ice, layers) == @black_ice
    invariant thickness_of(:snow_ice, layers) == @snow_ice + crust_in(@floods[..at])
    invariant thickness_of(:slush, layers) == slush_in(@floods[..at])
    invariant thickness_of(:snow, layers) == 0
    invariant layers.is_empty() == @is_open()
    invariant if layers.last() is some(top) {
      top.material is not :snow and (at == @floods.size or top.material is not :slush)
    }

    add_layer(edit layers, :slush, flood.slush)
    add_layer(edit layers, :snow_ice, flood.crust)
  }

  add_layer(edit layers, :snow, @snow)
  layers
}

fn add_layer(edit layers: List<Layer>, material: Material, thickness: Micrometres) {
  if thickness > 0 { layers.push(Layer { material, thickness }) }
}

// Returns the mean of some value over the top `depth` of the column, with each layer counted by its
// thickness there. A thinner column gives the mean of all of it, and open water gives none.
pub fn Column.mean_of_top(self, depth: Micrometres, value_of: fn(Material) -> Int) -> F64? {
  var left: Micrometres = depth
  var sum = value_of(:snow) * count_off(@snow, edit left)
  for flood in reverse @floods {
    if left == 0 { break }
    sum += value_of(:snow_ice) * count_off(flood.crust, edit left)
    sum += value_of(:slush) * count_off(flood.slush, edit left)
  }

  sum += value_of(:snow_ice) * count_off(@snow_ice, edit left)
  sum += value_of(:black_ice) * count_off(@black_ice, edit left)
  if left == depth { none } else { F64(sum) / F64(depth - left) }
}

// Takes a layer's thickness off the depth that's left, and returns how much of it was in that
// depth.
fn count_off(thickness: Micrometres, edit left: Micrometres) -> Micrometres {
  counted = min(thickness, left)
  left -= counted
  counted
}

// In watts per metre and degree.
const black_ice_conductivity = 2.2
const snow_ice_conductivity = 2.0
const snow_conductivity = 0.23

// Returns the thermal resistance, in square metres and degrees per watt, between the surface and
// the highest liquid water. That's in the top slush if there is any, and otherwise under the ice.
pub fn Column.insulation(self) -> F64 {
  ice = match @floods.last() {
    some(top) => F64(top.crust) / snow_ice_conductivity
    none => F64(@snow_ice) / snow_ice_conductivity + F64(@black_ice) / black_ice_conductivity
  }

  (ice + F64(@snow) / snow_conductivity) / 1_000_000.0
}

// Slush is snow with water in its pores, so only that water has to freeze.
const heat_to_freeze_slush = Material.snow_ice.heat_to_melt - Material.slush.heat_to_melt

// Returns how much each joule of cold adds to the insulation, by the ice that it makes.
pub fn Column.insulation_per_joule(self) -> F64 {
  if @has_slush() {
    return 1e-6 / F64(heat_to_freeze_slush) / snow_ice_conductivity
  }

  1e-6 / F64(Material.black_ice.heat_to_melt) / black_ice_conductivity
}

// Freezes the highest layer of slush from its top. Returns the cold that's left if it froze
// through.
pub fn Column.freeze_top_slush(edit self, cold: Joules) -> Joules {
  claim @exact_slush() <= old @exact_slush() and result <= cold
  claim @exact_ice() + @exact_slush() == old (@exact_ice() + @exact_slush())

  // Slush never becomes black ice, and no more of it freezes than the cold pays for.
  claim @black_ice == old @black_ice
  claim @heat_to_melt_all() - old @heat_to_melt_all() <= cold - result

  // Less than a micrometre's worth is lost, and cold is only left over once the layer has frozen.
  claim @heat_to_melt_all() - old @heat_to_melt_all() > cold - result - 200
  claim result == 0 or @floods.size == max((old @floods).size - 1, 0)

  flood = @floods.pop() else return cold
  var slush: Micrometres = flood.slush, left: Joules = cold
  crust = flood.crust + use_up(edit slush, edit left, heat_to_freeze_slush)

  // With no slush between them, the crust and the snow ice under it are one layer.
  if slush > 0 {
    @floods.push(Flood { slush, crust })
  } else if @floods.is_empty() {
    @snow_ice += crust
  } else {
    @floods[@floods.size - 1].crust += crust
  }

  left
}

// Freezes lake water onto the underside.
pub fn Column.grow_black_ice(edit self, cold: Joules) {
  // The cold pays for all the new ice, and less than a micrometre's worth is lost.
  claim cold - 306 < 306 * (@black_ice - old @black_ice) <= cold
  claim @exact_ice() - @black_ice == old (@exact_ice() - @black_ice)

  @black_ice += cold / Material.black_ice.heat_to_melt
}

// Adds a micrometre of black ice, which is the least that keeps a square from being open water.
pub fn Column.grow_film(edit self) { @black_ice += 1 }

// Melts the layers from the top down. The meltwater drains into the lake, so it makes no slush.
pub fn Column.melt_from_above(edit self, heat: Joules) {
  claim @exact_slush() <= old @exact_slush()
  claim @exact_ice() <= old @exact_ice() and @black_ice <= old @black_ice

  // Rule 8. It melts no more than the heat pays for, and while there's ice, not a micrometre less.
  claim old @heat_to_melt_all() - @heat_to_melt_all() <= heat
  claim @is_open() or old @heat_to_melt_all() - @heat_to_melt_all() > heat - 306

  var left: Joules = heat
  melt(edit @snow, :snow, edit left)
  while left > 0 and @floods.pop() is some(top) {
    invariant is_accounted_for(heat, old @heat_to_melt_all() - @heat_to_melt_all(), left)

    var flood = top
    melt(edit flood.crust, :snow_ice, edit left)
    melt(edit flood.slush, :slush, edit left)
    if flood.slush > 0 { @floods.push(flood) }
  }

  melt(edit @snow_ice, :snow_ice, edit left)
  melt(edit @black_ice, :black_ice, edit left)
}

// Melts the layers from the bottom up. Slush and snow have to rest on ice, so the last micrometre
// under them stays until they have melted.
pub fn Column.melt_from_below(edit self, heat: Joules) {
  claim @exact_slush() <= old @exact_slush()
  claim @exact_ice() <= old @exact_ice() and @black_ice <= old @black_ice

  // Rules 5 and 8. It melts no more than the heat pays for, and while there's ice, not a micrometre
  // less.
  claim old @heat_to_melt_all() - @heat_to_melt_all() <= heat
  claim @is_open() or old @heat_to_melt_all() - @heat_to_melt_all() > heat - 306

  var left: Joules = heat
  loop {
    invariant is_accounted_for(heat, old @heat_to_melt_all() - @heat_to_melt_all(), left)
    invariant @exact_ice() <= old @exact_ice()

    melt_to_last_micrometre(edit @black_ice, edit @snow_ice, edit left)
    if left == 0 { return }
    if @floods.is_empty() { break }

    melt(edit @floods[0].slush, :slush, edit left)
    if @floods[0].slush > 0 { return }

    // With no slush between them, the micrometre and the crust are one sheet.
    flood = @floods.remove(0)
    @snow_ice += flood.crust
  }

  melt(edit @snow, :snow, edit left)
  melt(edit @black_ice, :black_ice, edit left)
  melt(edit @snow_ice, :snow_ice, edit left)
}

// Melts the lowest sheet of ice from the bottom up, apart from its top micrometre.
fn melt_to_last_micrometre(
  edit black_ice: Micrometres,
  edit snow_ice: Micrometres,
  edit heat: Joules,
) {
  if snow_ice > 0 {
    snow_ice -= 1
    melt(edit black_ice, :black_ice, edit heat)
    melt(edit snow_ice, :snow_ice, edit heat)
    snow_ice += 1
  } else if black_ice > 0 {
    black_ice -= 1
    melt(edit black_ice, :black_ice, edit heat)
    black_ice += 1
  }
}

// Heat is only lost to rounding at the layer where it runs out.
spec fn is_accounted_for(heat: Int, spent: Int, left: Int) -> Bool {
  if left > 0 { spent + left == heat } else { heat - 306 < spent <= heat }
}

fn melt(edit thickness: Micrometres, material: Material, edit heat: Joules) {
  _ = use_up(edit thickness, edit heat, material.heat_to_melt)
}

// Spends heat or cold on a layer, at `cost` for each micrometre, and returns how much it took off.
// Nothing is left for the next layer unless this one is gone.
fn use_up(edit thickness: Micrometres, edit energy: Joules, cost: Int) -> Micrometres {
  require cost > 0

  used = min(thickness, energy / cost)
  thickness -= used
  energy = if thickness > 0 { 0 } else { energy - used * cost }
  used
}

// Snow that falls on open water melts, so only a column that has ice keeps it.
pub fn Column.add_snow(edit self, depth: Micrometres) {
  if not @is_open() { @snow += depth }
}

const water_density = 1000

// A crust thinner than this floats up on a new flood. Otherwise a long snowfall would leave a pair
// of paper-thin layers for every hour.
const thinnest_fixed_crust = 10_000

pub fn Column.weight(self) -> Int {
  claim result == @exact_weight()

  snow_ice = @ice() - @black_ice
  @black_ice * Material.black_ice.density
    + snow_ice * Material.snow_ice.density
    + @slush() * Material.slush.density
    + @snow * Material.snow.density
}

// The weight for claims. It has densities of its own, so that it doesn't share a slip with the
// code.
pub spec fn Column.exact_weight(self) -> Int {
  917 * @black_ice + 900 * (@exact_ice() - @black_ice + @exact_slush()) + 300 * @snow
}

// How far the underside of the snow is below the waterline, in nanometres. It's negative if the
// snow is held clear of the water. This is Archimedes' principle.
pub spec fn Column.depth_of_snow_under_water(self) -> Int {
  @exact_weight() - 1000 * (@exact_ice() + @exact_slush())
}

// Lets lake water into any snow that the load has pushed under, which turns that snow to slush.
pub fn Column.flood(edit self) {
  // Rule 3. Slush forms only on ice that's under water, and doesn't reach above the waterline.
  claim @exact_slush() >= old @exact_slush()
  claim if @exact_slush() > old @exact_slush() {
    old @depth_of_snow_under_water() > 0 and @depth_of_snow_under_water() >= 0
  }

  // It does reach the waterline, to within a micrometre, and it's all made from snow.
  claim @depth_of_snow_under_water() < 1000
  claim @snow + @exact_slush() == old (@snow + @exact_slush()) and @exact_ice() == old @exact_ice()

  // Each micrometre that's soaked displaces its own depth of water, but takes some of that in.
  lift = water_density - (Material.slush.density - Material.snow.density)
  overload = @weight() - water_density * (@ice() + @slush())
  if overload < lift { return }

  soaked = overload / lift
  @snow -= soaked
  if @floods.last() is some(top) and top.crust < thinnest_fixed_crust {
    @floods[@floods.size - 1].slush += soaked
  } else {
    @floods.push(Flood { slush: soaked, crust: 0 })
  }
}
