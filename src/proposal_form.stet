// The form in which a technician proposes new values for a frame.
import markup { Html }
import server/account { Password }
import server/http
import ./access { Viewer }
import ./axes { Axis, Microns }
import ./drafts { Draft, Row, Typed }
import ./layout
import ./sending { Problem }
import ./signing
import ./state { FrameKey, Reason, State }

// `revision` is the one that the frame's page showed. A blank axis is left as it is.
pub data ProposalForm is http.Form {
  revision: Int,
  reason: Reason,
  x: Microns?,
  y: Microns?,
  z: Microns?,
  u: Microns?,
  v: Microns?,
  w: Microns?,
  password: Password?,
}

fn ProposalForm.value(self, axis: Axis) -> Microns? {
  match axis {
    :x => @x
    :y => @y
    :z => @z
    :u => @u
    :v => @v
    :w => @w
  }
}

pub fn ProposalForm.row(self) -> Row {
  claim result.base_revision == @revision
  claim result.values.get(:x) == @x and result.values.get(:y) == @y and result.values.get(:z) == @z
  claim result.values.get(:u) == @u and result.values.get(:v) == @v and result.values.get(:w) == @w

  var values = Typed()
  for axis in Axis.all {
    if @value(axis) is some(microns) { values[axis] = microns }
  }

  Row { base_revision: @revision, values }
}

pub fn ProposalForm.draft(self, frame_id: Str) -> Draft {
  claim result.rows.size == 1 and result.rows.get(frame_id) == @row()
  claim result.distances.is_empty() and result.reason == @reason

  var rows = Map<Text, Row>()
  rows[frame_id] = @row()
  Draft { rows, distances: Typed(), reason: @reason }
}

pub fn html(
  state: State,
  viewer: Viewer,
  key: FrameKey,
  typed: Row,
  reason: Str,
  problem: Problem?,
) -> Html {
  revision = problem?.new_revision(key.1) else typed.base_revision

  // The machine may have lost an axis since something was typed for it.
  limits = state.machine(key.0).limits
  shown = Axis.all.filter(axis => limits.has(axis) or typed.values.has(axis))
  rows = shown.map(axis => row(axis, typed.values.get(axis)))
  """
    <h2>Propose a change</h2>
    <form method="post" action="/machines/{key.0}/frames/{key.1}/proposals">
      <input type="hidden" name="revision" value="{revision}">
      <p>Give the new value itself, and not the distance to move. Leave an axis blank to keep it as it is.</p>
      <table><thead><tr><th>Axis</th><th>New value (µm)</th></tr></thead><tbody>{rows}</tbody></table>
      <label>Reason <input name="reason" maxlength="500" value="{reason}" required></label>
      {signing.field(viewer)}
      <button>Send for review</button>
    </form>
    """
}

fn row(axis: Axis, value: Int?) -> Html {
  "<tr><th>{axis.letter}</th><td>{layout.microns_input(axis.name, "New {axis.letter}", value)}</td></tr>"
}
