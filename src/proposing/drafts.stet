// What a technician asks for, and the values that it comes to.
import error
import ../axes { Axis, Limits, Microns, Offsets }
import ../state { Frame, FrameChange, max_frames_per_proposal }
import ../text_rules { NewReason }

// The numbers that were typed, which may be far outside any limits. A blank axis is left out.
pub type Numbers = Map<Axis, Int>

// One chosen frame. `base_revision` is the one that the form showed.
pub data Row { base_revision: Int, values: Numbers }

// By the frames' own ids.
pub type Rows = Map<Text, Row> where 1 <= it.size <= max_frames_per_proposal

// `distances` are added to every chosen frame's values, and 0 counts as blank.
pub data Draft { rows: Rows, distances: Numbers, reason: NewReason }

// What this draft would do to one of its frames, or none if that wouldn't change.
pub fn Draft.change(self, row: Row, frame: Frame, limits: Limits) -> FrameChange? {
  claim succeeds == @fits(row, frame, limits)
  claim if succeeds { @comes_to(row, frame, result) }

  changes = @new_values(row, frame, limits)
  if Axis.all.all(axis => not changes.has(axis) or changes.get(axis) == frame.offsets.get(axis)) {
    return none
  }

  FrameChange {
    base_revision: row.base_revision,
    old_offsets: frame.offsets,
    changes,
    frame_name: frame.name,
  }
}

fn Draft.new_values(self, row: Row, frame: Frame, limits: Limits) -> Offsets {
  claim succeeds == @fits(row, frame, limits)
  claim if succeeds {
    every axis: Axis { result.get(axis) == @asks_for(row, frame, axis) }
  }

  var changes = Offsets()
  for axis in Axis.all {
    if @new_value(row, frame, limits, axis) is some(microns) { changes[axis] = microns }
  }

  changes
}

fn Draft.new_value(self, row: Row, frame: Frame, limits: Limits, axis: Axis) -> Microns? {
  claim succeeds == @fits_on(row, frame, limits, axis)
  claim if succeeds { result == @asks_for(row, frame, axis) }

  distance = @distances.get(axis) else 0
  if distance == 0 {
    typed = try row.values.get(axis)
    return allowed(limits, axis, typed) else fail error.bad_request(
      "That value of {axis.letter} is outside the machine's travel limits."
    )
  }

  if row.values.has(axis) {
    fail error.bad_request("{axis.letter} has both a distance and a new value. Give only one.")
  }

  from =
    frame.offsets.get(axis) else fail error.bad_request("{axis.letter} has no value to move from.")
  to = i128(from) + i128(distance)
  allowed(limits, axis, to) else fail error.bad_request(
    "{axis.letter} would be {to}, which is outside the machine's travel limits."
  )
}

fn allowed(limits: Limits, axis: Axis, value: i128) -> Microns? {
  microns = try Microns.of(value)
  if axes.allows(limits, axis, microns) { microns } else { none }
}

// The new value that's asked for on this axis, or none if it's to be left alone.
pub spec fn Draft.asks_for(self, row: Row, frame: Frame, axis: Axis) -> Int? {
  if @distances.get(axis) is some(distance)
      and distance != 0
      and frame.offsets.get(axis) is some(from) {
    from + distance
  } else {
    row.values.get(axis)
  }
}

pub spec fn Draft.fits(self, row: Row, frame: Frame, limits: Limits) -> Bool {
  every axis: Axis { @fits_on(row, frame, limits, axis) }
}

spec fn Draft.fits_on(self, row: Row, frame: Frame, limits: Limits, axis: Axis) -> Bool {
  (if @distances.get(axis) is some(distance) and distance != 0 {
    frame.offsets.has(axis) and not row.values.has(axis)
  })
    and if @asks_for(row, frame, axis) is some(value) {
      limits.get(axis) is some(travel) and travel.min <= value <= travel.max
    }
}

pub spec fn Draft.alters(self, row: Row, frame: Frame) -> Bool {
  any axis: Axis {
    @asks_for(row, frame, axis) is some(value) and frame.offsets.get(axis) != value
  }
}

// A frame is kept only if it would change, and then has just the values that were asked for.
pub spec fn Draft.comes_to(self, row: Row, frame: Frame, kept: FrameChange?) -> Bool {
  (kept is not none) == @alters(row, frame)
    and if kept is some(change) {
      change.base_revision == row.base_revision
        and change.old_offsets == frame.offsets
        and change.frame_name == frame.name
        and every axis: Axis { change.changes.get(axis) == @asks_for(row, frame, axis) }
    }
}
