// What a technician asks for, and the values that it comes to.
import error
import ./approval
import ./axes { Axis, Limits, Microns, Offsets }
import ./state { Frame, max_frames_per_proposal, Reason }

// The numbers that were typed, which may be far outside any limits. A blank axis is left out.
pub type Typed = Map<Axis, Int>

// One chosen frame. `base_revision` is the one that the form showed.
pub data Row { base_revision: Int, values: Typed }

// By the frames' own ids.
pub type Rows = Map<Text, Row> where 1 <= it.size <= max_frames_per_proposal

pub data Draft { rows: Rows, reason: Reason }

// The values that this draft gives one of its frames.
pub fn Draft.changes(self, row: Row, frame: Frame, limits: Limits) -> Offsets {
  claim succeeds == @fits(row, frame, limits)
  claim if succeeds {
    every axis: Axis { result.get(axis) == @asks_for(row, frame, axis) }
  }

  var changes = Offsets()
  for axis in Axis.all {
    value = row.values.get(axis) else continue
    if Microns.of(value) is some(microns) and axes.allows(limits, axis, microns) {
      changes[axis] = microns
    } else {
      fail approval.naming(
        frame.name,
        error.bad_request("That value of {axis.letter} is outside the machine's travel limits."),
      )
    }
  }

  changes
}

// The new value that's asked for on this axis, or none if it's to be left alone.
pub spec fn Draft.asks_for(self, row: Row, _frame: Frame, axis: Axis) -> Int? {
  row.values.get(axis)
}

pub spec fn Draft.fits(self, row: Row, frame: Frame, limits: Limits) -> Bool {
  every axis: Axis {
    if @asks_for(row, frame, axis) is some(value) {
      limits.get(axis) is some(travel) and travel.min <= value <= travel.max
    }
  }
}

pub spec fn Draft.alters(self, row: Row, frame: Frame) -> Bool {
  any axis: Axis {
    @asks_for(row, frame, axis) is some(value) and frame.offsets.get(axis) != value
  }
}
