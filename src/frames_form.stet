// The form in which a technician proposes new values for several frames.
import error
import markup { Html }
import server/account { Password }
import server/http
import ./access { Viewer }
import ./axes { Axis }
import ./layout
import ./sending { Problem }
import ./signing
import ./state { Frame, max_frames_per_proposal, State }
import ./typing { Cells, Contents, FormRow, FormRows }

// Each list is a column of the form's table, and has an item for each frame, even if that's blank.
// An axis that the form doesn't show has none.
pub data FramesForm is http.Form {
  frame: List<Text>,
  revision: List<Int>,
  x: List<Text?>,
  y: List<Text?>,
  z: List<Text?>,
  u: List<Text?>,
  v: List<Text?>,
  w: List<Text?>,
  move_x: Text?,
  move_y: Text?,
  move_z: Text?,
  move_u: Text?,
  move_v: Text?,
  move_w: Text?,
  reason: Text,
  password: Password?,
}

fn FramesForm.column(self, axis: Axis) -> [Text?] {
  match axis {
    :x => @x
    :y => @y
    :z => @z
    :u => @u
    :v => @v
    :w => @w
  }
}

fn FramesForm.distance(self, axis: Axis) -> Text? {
  match axis {
    :x => @move_x
    :y => @move_y
    :z => @move_z
    :u => @move_u
    :v => @move_v
    :w => @move_w
  }
}

fn FramesForm.distances(self) -> Cells {
  claim result.get(:x) == @move_x and result.get(:y) == @move_y and result.get(:z) == @move_z
  claim result.get(:u) == @move_u and result.get(:v) == @move_v and result.get(:w) == @move_w

  var distances = Cells()
  for axis in Axis.all {
    if @distance(axis) is some(text) { distances[axis] = text }
  }

  distances
}

pub fn FramesForm.contents(self) -> Contents {
  claim if succeeds {
    result.reason == @reason and result.distances == @distances()
  }

  claim if succeeds { result.rows.size == @frame.size }
  claim if succeeds {
    every i, id in @frame { result.rows.get(id) == @row(i) }
  }

  // With a cell missing, those below it would be taken for other frames'.
  is_whole = @revision.size == @frame.size
    and Axis.all.all(axis => @column(axis).is_empty() or @column(axis).size == @frame.size)
  error.check(is_whole, "Each frame needs its revision, and a field for each axis.")

  var rows = Map<Text, FormRow>()
  for i, id in @frame {
    error.check(not rows.has(id), "A frame can be chosen only once.")
    rows[id] = @row(i)
  }

  Contents {
    rows: FormRows.of(rows) else fail wrong_count(),
    distances: @distances(),
    reason: @reason,
  }
}

pub fn wrong_count() -> error.Error {
  error.bad_request("Choose 1 to {max_frames_per_proposal} frames.")
}

fn FramesForm.row(self, i: Size) -> FormRow {
  require i < @revision.size
  claim result.base_revision == @revision[i]
  claim result.cells.get(:x) == cell(@x, i) and result.cells.get(:y) == cell(@y, i)
  claim result.cells.get(:z) == cell(@z, i) and result.cells.get(:u) == cell(@u, i)
  claim result.cells.get(:v) == cell(@v, i) and result.cells.get(:w) == cell(@w, i)

  var cells = Cells()
  for axis in Axis.all {
    if @column(axis).get(i) is some(some(text)) { cells[axis] = text }
  }

  FormRow { base_revision: @revision[i], cells }
}

spec fn cell(column: [Text?], i: Int) -> Text? {
  if 0 <= i < column.size { column[i] } else { none }
}

pub fn html(
  state: State,
  viewer: Viewer,
  machine_id: Str,
  contents: Contents,
  problem: Problem?,
) -> Html {
  // The machine may have lost an axis since something was typed for it.
  limits = state.machine(machine_id).limits
  shown = Axis.all.filter(axis => limits.has(axis) or contents.uses(axis))
  moves = shown.map(axis => distance_cell(axis, contents.distances.get(axis)))
  headings = shown.map(axis => layout.axis_heading(axis))
  rows = state.in_table_order(machine_id, contents.rows.keys()).map(
    id => table_row(id, state.frame((machine_id, id)), shown, contents, problem?.new_revision(id))
  )
  """
    <form method="post" action="/machines/{machine_id}/proposals">
      <p>For each axis, give either a distance to move all of the frames by, or new values under their live offsets. Leave an axis blank to keep it as it is. A frame that wouldn't change is left out.</p>
      <div class="wide"><table>
        <thead><tr><th>Frame</th>{headings}</tr></thead>
        <tbody>
          <tr class="all"><th>Move all by</th>{moves}</tr>
          {rows}
        </tbody>
      </table></div>
      <label>Reason <input name="reason" maxlength="500" value="{contents.reason}" required></label>
      {signing.field(viewer)}
      <button>Send for review</button>
    </form>
    """
}

fn distance_cell(axis: Axis, typed: Str?) -> Html {
  input = typing.input("move_{axis.name}", "Move all {axis.letter} by", typed)
  "<td>{input}</td>"
}

fn table_row(id: Str, frame: Frame, shown: [Axis], contents: Contents, new_revision: Int?) -> Html {
  row = contents.rows.get(id) else panic("the table has only the chosen frames")
  cells = shown.map(axis => table_cell(frame, axis, row.cells.get(axis)))
  revision = new_revision else row.base_revision
  hidden: Html = "<input type='hidden' name='frame' value='{id}'><input type='hidden' name='revision' value='{revision}'>"
  class = if new_revision is not none { "changed" } else { "" }
  "<tr class='{class}'><th><span>{frame.name}</span>{hidden}</th>{cells}</tr>"
}

fn table_cell(frame: Frame, axis: Axis, typed: Str?) -> Html {
  input = typing.input(axis.name, "New {axis.letter} of {frame.name}", typed)
  offset = frame.offsets.get(axis) else return "<td class='number unset'>not set<br>{input}</td>"
  "<td class='number'>{offset}<br>{input}</td>"
}
