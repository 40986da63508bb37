// All that the engineer describes: a cross-section, and how to search it.
import ./ground { Ground }
import ./outline { Outline }
import ./strata { Strata }

// The x values from `low` to `high`, in metres.
pub data Span { low: F64, high: F64 }

// A strip of even, vertical pressure on the ground, in kPa.
pub data Load { pressure: F64, span: Span }

pub data Settings {
  left_end: Span? = none,   // where a circle's left end may be, if not anywhere
  right_end: Span? = none,  // the same, for its right end
  min_depth: F64 = 0.5,     // a sliding mass has to be this many metres deep somewhere
  min_area: F64? = none,    // and have this many square metres of soil
  slices: Int = 30,         // the fewest that a mass is cut into
  grid: Int = 30,           // the steps along the ground for each end, before refining
  iterations: Int = 100,    // the most that one circle gets
}

// Each base, and the water table, reaches at least as far as the ground does on both sides.
pub data Section {
  ground: Ground,
  strata: Strata,
  water: Outline?,
  loads: List<Load>,
  settings: Settings,
  quake: F64? = none,       // an earthquake's horizontal push, as a share of the soil's weight
  is_ponded: Bool = false,  // whether water stands where the water table is above the ground
} where not strata.layers.is_empty()

// Every base, and the water table.
pub fn Section.boundaries(self) -> List<read Outline> {
  var lines = List<read Outline>()
  for layer in @strata.layers { lines.push(layer.base) }
  if @water is some(water) { lines.push(water) }
  lines
}

// Nothing slides below the last layer.
pub fn Section.firm_base(self) -> read Outline { @strata.layers[@strata.layers.size - 1].base }

// The water table, if water stands where that's above the ground.
pub fn Section.standing_water(self) -> read Outline? {
  if @is_ponded { @water } else { none }
}
