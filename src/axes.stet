// Axes, their values and their travel limits.

// Values are in microns, so there are no rotary axes.
pub table Axis | letter: Literal {
  x            | "X"
  y            | "Y"
  z            | "Z"
  u            | "U"
  v            | "V"
  w            | "W"
}

pub const max_microns = 1_000_000_000  // a kilometer

pub type Microns = Int where -max_microns <= it <= max_microns

// The lowest and highest values that an axis may have.
pub data Travel { min: Microns, max: Microns } where min <= max

// A machine has just the axes that it has limits for.
pub type Limits = Map<Axis, Travel>

// A frame's values. An axis that has never been set is left out.
pub type Offsets = Map<Axis, Microns>

// The machine's axes, in the order that they're shown.
pub fn axes_of(limits: Limits) -> List<Axis> { Axis.all.filter(axis => limits.has(axis)) }

// False if the machine doesn't have that axis.
pub fn allows(limits: Limits, axis: Axis, value: Microns) -> Bool {
  limits.get(axis) is some(travel) and travel.min <= value <= travel.max
}

// The first axis whose value the limits don't allow.
pub fn axis_outside(limits: Limits, offsets: Offsets) -> Axis? {
  claim (result is none) == every axis, value in offsets { allows(limits, axis, value) }

  for axis, value in offsets {
    if not allows(limits, axis, value) { return axis }
  }

  none
}

// How far an axis moves, and in which direction. An axis that had no value has no distance.
pub fn distance(from: Microns?, to: Microns) -> Int? {
  claim if from is some(start) {
    result is some(moved) and start + moved == to
  } else {
    result is none
  }

  to - (try from)
}
