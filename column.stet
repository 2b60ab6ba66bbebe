// One column of the lake's cover, from the underside of the ice to the top of the snow.
//
// Thicknesses are in micrometres, heat is in joules per square metre, and weights are in milligrams
// per square metre, which is a density in kilograms per cubic metre times a thickness.

pub type Micrometres = Int where it >= 0
pub type Joules = Int where it >= 0

// What a layer is made of. Black ice is frozen lake water, and snow ice is frozen slush.
pub table Material | density: Int | heat_to_melt: Int {
  black_ice        | 917          | 306
  snow_ice         | 900          | 300
  slush            | 900          | 100
  snow             | 300          | 100
}

// One layer of a column. Its thickness is in micrometres.
pub data Layer { material: Material, thickness: Int }

// What's left of one flood: its slush, and the crust of snow ice that has frozen over that.
type Flood { slush: Micrometres, crust: Micrometres }

// The fields are in order from the bottom up, and so are the floods.
pub type Column {
  pub readonly black_ice: Micrometres,
  snow_ice: Micrometres,
  floods: List<Flood>,
  pub readonly snow: Micrometres,
}
  // Slush and snow always rest on ice.
  claim if @black_ice + @snow_ice == 0 { @floods.is_empty() and @snow == 0 }
  claim every flood in @floods { flood.slush > 0 }
  claim every at in 0..@floods.size - 1 { @floods[at].crust > 0 }

pub fn Column.open_water() -> Column { Column { black_ice: 0, snow_ice: 0, floods: [], snow: 0 } }

// Returns none if there's snow but no ice for it to lie on.
pub fn Column.dry(black_ice: Micrometres, snow_ice: Micrometres, snow: Micrometres) -> Column? {
  if black_ice == 0 and snow_ice == 0 and snow > 0 { return none }
  Column { black_ice, snow_ice, floods: [], snow }
}

pub fn Column.is_open(self) -> Bool { @black_ice == 0 and @snow_ice == 0 }

// Returns the thickness of all the solid ice, of both kinds.
pub fn Column.ice(self) -> Int { @black_ice + @snow_ice + @floods.sum(flood => flood.crust) }

pub fn Column.slush(self) -> Int { @floods.sum(flood => flood.slush) }

pub fn Column.total(self) -> Int { @ice() + @slush() + @snow }

// Rule 1, for layers that are listed from the bottom up.
pub spec fn is_in_order(layers: [Layer]) -> Bool {
  every at, layer in layers {
    layer.thickness > 0
      and if at == 0 {
        layer.material is :black_ice | :snow_ice
      } else {
        may_lie_on(layer.material, layers[at - 1].material)
      }
  }
}

spec fn may_lie_on(upper: Material, lower: Material) -> Bool {
  upper != lower and upper is not :black_ice and lower is not :snow
}

// Lists the layers from the bottom up.
pub fn Column.layers(self) -> List<Layer> {
  claim is_in_order(result)
  claim result.sum(layer => layer.thickness) == @total()

  var layers = List<Layer>()
  add_layer(edit layers, :black_ice, @black_ice)
  add_layer(edit layers, :snow_ice, @snow_ice)
  for at, flood in @floods {
    invariant is_in_order(layers)
    invariant layers.sum(layer => layer.thickness)
      == @black_ice
        + @snow_ice
        + @floods[..at].sum(done => done.crust)
        + @floods[..at].sum(done => done.slush)
    invariant layers.is_empty() == @is_open()
    invariant if layers.last() is some(top) {
      top.material is not :snow and (at == @floods.size or top.material is not :slush)
    }

    add_layer(edit layers, :slush, flood.slush)
    add_layer(edit layers, :snow_ice, flood.crust)
  }

  add_layer(edit layers, :snow, @snow)
  layers
}

fn add_layer(edit layers: List<Layer>, material: Material, thickness: Micrometres) {
  if thickness > 0 { layers.push(Layer { material, thickness }) }
}
