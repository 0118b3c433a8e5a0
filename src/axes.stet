// Axes, their values and their travel limits.

// Values are in microns, so there are no rotary axes.
pub table Axis | letter: Str {
  x            | "X"
  y            | "Y"
  z            | "Z"
  u            | "U"
  v            | "V"
  w            | "W"
}

pub const max_microns = 1_000_000_000  // a kilometer

pub type Microns = Int where -max_microns <= it <= max_microns

// The lowest and highest values that an axis may have.
pub data Travel { min: Microns, max: Microns } where min <= max

// A machine has just the axes that it has limits for.
pub type Limits = Map<Axis, Travel>

// A frame's values. An axis that has never been set is left out.
pub type Offsets = Map<Axis, Microns>

// The machine's axes, in the order that they're shown.
pub fn axes_of(limits: Limits) -> List<Axis> { Axis.all.filter(axis => limits.has(axis)) }
