// What was typed into either form for a proposal. It's kept as text, so that a form can come back
// with a slip still in it.
import error
import ../axes { Axis, Microns }
import ../state { max_frames_per_proposal, State }
import ../text_rules { is_visible, max_reason_chars, NewReason }
import ./blame
import ./drafts { Draft, Numbers, Row }

// A blank axis is left out.
pub type Cells = Map<Axis, Text>

// One chosen frame. `base_revision` is the one that the form showed.
pub data FormRow { base_revision: Int, cells: Cells = Cells() }

// By the frames' own ids.
pub type FormRows = Map<Text, FormRow> where 1 <= it.size <= max_frames_per_proposal

pub data Contents { rows: FormRows, distances: Cells = Cells(), reason: Text = "" }

// A form for these frames that's just been opened. Fails with 404 if the machine lacks any of them.
pub fn Contents.blank(state: State, machine_id: Str, frame_ids: [Text]) -> Contents {
  var rows = Map<Text, FormRow>()
  for id in frame_ids {
    rows[id] = FormRow { base_revision: state.frame((machine_id, id)).revision }
  }

  Contents { rows }
}

pub fn Contents.row(self, frame_id: Str) -> read FormRow {
  @rows.get(frame_id) else panic("a form shows only its chosen frames")
}

pub fn Contents.uses(self, axis: Axis) -> Bool {
  @distances.has(axis) or @rows.any((_, row) => row.cells.has(axis))
}

// Fails with the first slip from the top of the form. A slip is what no machine could accept.
pub fn Contents.draft(self) -> Draft {
  claim succeeds == @has_no_slip()
  claim if succeeds {
    result.reason == @reason and are_read_as(@distances, result.distances)
  }

  claim if succeeds {
    every id: Text {
      result.rows.has(id) == @rows.has(id)
        and if @rows.get(id) is some(typed) and result.rows.get(id) is some(row) {
          row.base_revision == typed.base_revision and are_read_as(typed.cells, row.values)
        }
    }
  }

  distances = read_distances(@distances)
  var rows = Map<Text, Row>()
  for id, typed in @rows {
    values = read_values(typed.cells) catch slip { fail blame.on_frame(id, slip) }
    rows[id] = Row { base_revision: typed.base_revision, values }
  }

  Draft { rows, distances, reason: read_reason(@reason) }
}

spec fn Contents.has_no_slip(self) -> Bool {
  are_distances(@distances)
    and (every _, row in @rows { are_values(row.cells) })
    and NewReason.of(@reason) is not none
}

spec fn are_read_as(cells: Cells, numbers: Numbers) -> Bool {
  every axis: Axis {
    if cells.get(axis) is some(text) {
      numbers.get(axis) is some(number) and text.trim().to_int() == number
    } else {
      not numbers.has(axis)
    }
  }
}

spec fn are_distances(cells: Cells) -> Bool {
  every axis: Axis {
    if cells.get(axis) is some(text) { text.trim().to_int() is not none }
  }
}

spec fn are_values(cells: Cells) -> Bool {
  every axis: Axis {
    if cells.get(axis) is some(text) {
      text.trim().to_int() is some(number) and -1_000_000_000 <= number <= 1_000_000_000
    }
  }
}

fn read_distances(cells: Cells) -> Numbers {
  claim succeeds == are_distances(cells)
  claim if succeeds { are_read_as(cells, result) }

  var distances = Numbers()
  for axis, text in cells {
    distances[axis] = text.trim().to_int() else fail error.bad_request(
      "The distance for {axis.letter} {fault_of(text, "is too large.")}"
    )
  }

  distances
}

fn read_values(cells: Cells) -> Numbers {
  claim succeeds == are_values(cells)
  claim if succeeds { are_read_as(cells, result) }

  var values = Numbers()
  for axis, text in cells {
    values[axis] = microns_in(text) else fail error.bad_request(
      "That value of {axis.letter} {fault_of(text, "is outside the machine's travel limits.")}"
    )
  }

  values
}

fn microns_in(text: Str) -> Microns? { Microns.of(try text.trim().to_int()) }

// Why a number was refused. Even -381.000 is, since it's likely to be millimeters.
fn fault_of(text: Str, if_too_large: Literal) -> Literal {
  _ = text.trim().parse_int() catch failure {
    if failure is :malformed {
      return "has to be a whole number of microns, with no decimal point."
    }
  }

  if_too_large
}

fn read_reason(text: Str) -> NewReason {
  NewReason.of(text) else fail error.bad_request(fault_of_reason(text))
}

fn fault_of_reason(text: Str) -> error.Sentence {
  if not is_visible(text) {
    "The reason needs a character that can be seen."
  } else if text.char_count() > max_reason_chars {
    "The reason can have at most {max_reason_chars} characters."
  } else {
    "The reason has to be one line, with no tabs or other control characters."
  }
}
