// The pages where a technician chooses several frames of a machine, and proposes one change to
// them.
import error
import markup { Html }
import server/account { Password }
import server/http { Request, Response }
import server/members
import server/verbs { Verbs }
import ../access { Technician, Viewer }
import ../axes { Axis }
import ../layout
import ../live
import ../machines
import ../state { database, Frame, max_frames_per_proposal, State }
import ./blame
import ./drawing
import ./sending { Problem }
import ./typing { Cells, Contents, FormRow, FormRows }

pub fn add_routes(edit router: http.Router<Text>) {
  router.read("GET /machines/:id/propose", show)
  router.with(members.slow, group => group.write("POST /machines/:id/proposals", propose))
}

// `chosen` tells a list that was sent with nothing ticked from one that's being opened.
data Choice is http.Query { frame: List<Text> = [], chosen: Bool = false }

fn show(technician: Technician, request: Request, id: Str, choice: Choice) -> Response {
  viewer = access.viewer(technician.caller)
  ticked = Set.of(choice.frame)
  database.read(request, state => {
    if not 1 <= ticked.size <= max_frames_per_proposal {
      is_opening = ticked.is_empty() and not choice.chosen
      problem = if is_opening { none } else { some(wrong_count()) }
      return choice_page(state, viewer, id, ticked, problem)
    }

    form_page(state, viewer, id, Contents.blank(state, id, ticked.keys()), problem: none)
  })
}

fn choice_page(
  state: State,
  viewer: Viewer,
  id: Str,
  ticked: Set<Text>,
  problem: error.Error?,
) -> Response {
  frames = state.frames.all_by(it => it.name).under(id).to_list()
  boxes = frames.map(((key, frame)) => checkbox(key.1, frame, is_ticked: ticked.has(key.1)))
  form: Html = if frames.is_empty() {
    "<p>This machine has no frames yet.</p>"
  } else {
    """
      <form method="get" action="/machines/{id}/propose">
        <input type="hidden" name="chosen" value="true">
        <p>Choose up to {max_frames_per_proposal} frames. They'll be reviewed together, and either all changed or none.</p>
        <div class="choices">{boxes}</div>
        <button>Continue</button>
      </form>
      """
  }

  content: Html = "{layout.alert(problem?.public_message())}{form}"
  layout.member_page(viewer, title(state, id), content, problem?.status else 200)
}

fn checkbox(frame_id: Str, frame: Frame, is_ticked: Bool) -> Html {
  "<label><input type='checkbox' name='frame' value='{frame_id}' checked={is_ticked}>{frame.name}</label>"
}

fn title(state: State, id: Str) -> Text { "Propose a change on {state.machine(id).name}" }

fn wrong_count() -> error.Error {
  error.bad_request("Choose 1 to {max_frames_per_proposal} frames.")
}

// Each list is a column of the form's table, and has an item for each frame, even if that's blank.
// An axis that the form doesn't show has none.
data SeveralFramesForm is http.Form {
  frame: List<Text>,
  revision: List<Int>,
  x: List<Text?>,
  y: List<Text?>,
  z: List<Text?>,
  u: List<Text?>,
  v: List<Text?>,
  w: List<Text?>,
  move_x: Text?,
  move_y: Text?,
  move_z: Text?,
  move_u: Text?,
  move_v: Text?,
  move_w: Text?,
  reason: Text,
  password: Password?,
}

fn SeveralFramesForm.column(self, axis: Axis) -> [Text?] {
  match axis {
    :x => @x
    :y => @y
    :z => @z
    :u => @u
    :v => @v
    :w => @w
  }
}

fn SeveralFramesForm.distance(self, axis: Axis) -> Text? {
  match axis {
    :x => @move_x
    :y => @move_y
    :z => @move_z
    :u => @move_u
    :v => @move_v
    :w => @move_w
  }
}

fn SeveralFramesForm.distances(self) -> Cells {
  claim result.get(:x) == @move_x and result.get(:y) == @move_y and result.get(:z) == @move_z
  claim result.get(:u) == @move_u and result.get(:v) == @move_v and result.get(:w) == @move_w

  var distances = Cells()
  for axis in Axis.all {
    if @distance(axis) is some(text) { distances[axis] = text }
  }

  distances
}

fn SeveralFramesForm.contents(self) -> Contents {
  claim if succeeds {
    result.reason == @reason and result.distances == @distances()
  }

  claim if succeeds { result.rows.size == @frame.size }
  claim if succeeds {
    every i, id in @frame { result.rows.get(id) == @row(i) }
  }

  // With a cell missing, those below it would be taken for other frames'.
  is_whole = @revision.size == @frame.size
    and Axis.all.all(axis => @column(axis).is_empty() or @column(axis).size == @frame.size)
  error.check(is_whole, "Each frame needs its revision, and a field for each axis.")

  var rows = Map<Text, FormRow>()
  for i, id in @frame {
    error.check(not rows.has(id), "A frame can be chosen only once.")
    rows[id] = @row(i)
  }

  Contents {
    rows: FormRows.of(rows) else fail wrong_count(),
    distances: @distances(),
    reason: @reason,
  }
}

fn SeveralFramesForm.row(self, i: Size) -> FormRow {
  require i < @revision.size
  claim result.base_revision == @revision[i]
  claim result.cells.get(:x) == cell(@x, i) and result.cells.get(:y) == cell(@y, i)
  claim result.cells.get(:z) == cell(@z, i) and result.cells.get(:u) == cell(@u, i)
  claim result.cells.get(:v) == cell(@v, i) and result.cells.get(:w) == cell(@w, i)

  var cells = Cells()
  for axis in Axis.all {
    if @column(axis).get(i) is some(some(text)) { cells[axis] = text }
  }

  FormRow { base_revision: @revision[i], cells }
}

spec fn cell(column: [Text?], i: Int) -> Text? {
  if 0 <= i < column.size { column[i] } else { none }
}

fn propose(technician: Technician, request: Request, id: Str, form: SeveralFramesForm) -> Response {
  claim before State.propose(_, _, _, machine_id, proposed) {
    machine_id == id and proposed == form.contents().draft()
  }

  contents = form.contents()
  viewer = access.viewer(technician.caller)
  sending.send(technician, request, id, contents, form.password, (state, problem) => {
    form_page(state, viewer, id, contents, problem)
  })
}

// Only the limits are live. The offsets stay as they were shown, since the draft is based on those.
fn form_page(
  state: State,
  viewer: Viewer,
  id: Str,
  contents: Contents,
  problem: Problem?,
) -> Response {
  form = html(state, viewer, id, contents, problem)
  query = contents.rows.map((frame_id, _) => "frame={frame_id}").join("&")
  address = Href.on_this_site("/machines/{id}/propose?{query}") else panic("ids are hex digits")
  limits = live.region(address, [machines.limits_table(state.machine(id).limits)])
  alert = layout.alert(if problem is some(found) { explanation(state, id, found) } else { none })
  layout.member_page(viewer, title(state, id), "{alert}{form}{limits}", problem?.status() else 200)
}

fn explanation(state: State, id: Str, problem: Problem) -> Text {
  match problem {
    :frames_changed(revisions) => {
      changed = state.in_table_order(id, revisions.keys())
      names = changed.map(frame_id => state.frame((id, frame_id)).name).join(", ")
      "{names} changed while you were writing. Check the new offsets, and send this again."
    }
    :unsigned(why) => why.problem
    :refused(failure) => {
      frame_id = blame.frame_at_fault(failure) else return failure.public_message()
      "{state.frame((id, frame_id)).name}: {failure.reason}"
    }
  }
}

fn html(
  state: State,
  viewer: Viewer,
  machine_id: Str,
  contents: Contents,
  problem: Problem?,
) -> Html {
  shown = drawing.shown_axes(state.machine(machine_id).limits, contents)
  moves = shown.map(axis => distance_cell(axis, contents.distances.get(axis)))
  headings = shown.map(axis => layout.axis_heading(axis))
  rows = state.in_table_order(machine_id, contents.rows.keys())
    .map(id => table_row(id, state.frame((machine_id, id)), shown, contents, problem))
  """
    <form method="post" action="/machines/{machine_id}/proposals">
      <p>For each axis, give either a distance to move all of the frames by, or new values under their live offsets. Leave an axis blank to keep it as it is. A frame that wouldn't change is left out.</p>
      <div class="wide"><table>
        <thead><tr><th>Frame</th>{headings}</tr></thead>
        <tbody>
          <tr class="all"><th>Move all by</th>{moves}</tr>
          {rows}
        </tbody>
      </table></div>
      {drawing.ending(viewer, contents)}
    </form>
    """
}

fn distance_cell(axis: Axis, typed: Str?) -> Html {
  input = drawing.input("move_{axis.name}", "Move all {axis.letter} by", typed)
  "<td>{input}</td>"
}

fn table_row(id: Str, frame: Frame, shown: [Axis], contents: Contents, problem: Problem?) -> Html {
  row = contents.row(id)
  cells = shown.map(axis => table_cell(frame, axis, row.cells.get(axis)))
  revision = drawing.shown_revision(contents, id, problem)
  hidden: Html = "<input type='hidden' name='frame' value='{id}'><input type='hidden' name='revision' value='{revision}'>"
  class = if problem?.new_revision(id) is not none { "changed" } else { "" }
  "<tr class='{class}'><th><span>{frame.name}</span>{hidden}</th>{cells}</tr>"
}

fn table_cell(frame: Frame, axis: Axis, typed: Str?) -> Html {
  input = drawing.input(axis.name, "New {axis.letter} of {frame.name}", typed)
  offset = frame.offsets.get(axis) else return "<td class='number unset'>not set<br>{input}</td>"
  "<td class='number'>{offset}<br>{input}</td>"
}
