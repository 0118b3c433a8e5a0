// The form on a frame's own page, in which a technician proposes new values for it.
import markup { Html }
import server/account { Password }
import server/http { Request, Response }
import server/members
import server/verbs { Verbs }
import ../access { Technician, Viewer }
import ../axes { Axis }
import ../frames
import ../state { FrameKey, State }
import ./drawing
import ./sending { Problem }
import ./typing { Cells, Contents, FormRow }

pub fn add_routes(edit router: http.Router<Text>) {
  router.with(members.slow, group => {
    group.write("POST /machines/:machine_id/frames/:id/proposals", propose)
  })
}

// `revision` is the one that the frame's page showed. A blank axis is left as it is.
data OneFrameForm is http.Form {
  revision: Int,
  reason: Text,
  x: Text?,
  y: Text?,
  z: Text?,
  u: Text?,
  v: Text?,
  w: Text?,
  password: Password?,
}

fn OneFrameForm.value(self, axis: Axis) -> Text? {
  match axis {
    :x => @x
    :y => @y
    :z => @z
    :u => @u
    :v => @v
    :w => @w
  }
}

fn OneFrameForm.row(self) -> FormRow {
  claim result.base_revision == @revision
  claim result.cells.get(:x) == @x and result.cells.get(:y) == @y and result.cells.get(:z) == @z
  claim result.cells.get(:u) == @u and result.cells.get(:v) == @v and result.cells.get(:w) == @w

  var cells = Cells()
  for axis in Axis.all {
    if @value(axis) is some(text) { cells[axis] = text }
  }

  FormRow { base_revision: @revision, cells }
}

fn OneFrameForm.contents(self, frame_id: Str) -> Contents {
  claim result.rows.size == 1 and result.rows.get(frame_id) == @row()
  claim result.distances.is_empty() and result.reason == @reason

  var rows = Map<Text, FormRow>()
  rows[frame_id] = @row()
  Contents { rows, reason: @reason }
}

fn propose(
  technician: Technician,
  request: Request,
  machine_id: Str,
  id: Str,
  form: OneFrameForm,
) -> Response {
  claim before State.propose(_, _, _, machine, proposed) {
    machine == machine_id and proposed == form.contents(id).draft()
  }

  contents = form.contents(id)
  viewer = access.viewer(technician.caller)
  sending.send(technician, request, machine_id, contents, form.password, (state, problem) => {
    frames.page(state, viewer, (machine_id, id), contents, problem)
  })
}

// On its own page, the frame needn't be named.
pub fn explanation(problem: Problem) -> Text {
  match problem {
    :frames_changed(_) =>
      "The frame changed while you were writing. Check its new values, and send this again."
    :unsigned(why) => why.problem
    :refused(failure) => "{failure.reason}"
  }
}

pub fn html(
  state: State,
  viewer: Viewer,
  key: FrameKey,
  contents: Contents,
  problem: Problem?,
) -> Html {
  cells = contents.row(key.1).cells
  shown = drawing.shown_axes(state.machine(key.0).limits, contents)
  rows = shown.map(axis => table_row(axis, cells.get(axis)))
  """
    <h2>Propose a change</h2>
    <form method="post" action="/machines/{key.0}/frames/{key.1}/proposals">
      <input type="hidden" name="revision" value="{drawing.shown_revision(contents, key.1, problem)}">
      <p>Give the new value itself, and not the distance to move. Leave an axis blank to keep it as it is.</p>
      <table><thead><tr><th>Axis</th><th>New value (µm)</th></tr></thead><tbody>{rows}</tbody></table>
      {drawing.ending(viewer, contents)}
    </form>
    """
}

fn table_row(axis: Axis, typed: Str?) -> Html {
  "<tr><th>{axis.letter}</th><td>{drawing.input(axis.name, "New {axis.letter}", typed)}</td></tr>"
}
