// The form in which a technician proposes new values for a frame.
import markup { Html }
import server/account { Password }
import server/http
import ./access { Viewer }
import ./axes { Axis, Microns, Offsets }
import ./layout
import ./signing
import ./state { Draft, FrameKey, Reason, State }

// `revision` is the one that the frame's page showed. A blank axis is left as it is.
pub data ProposalForm is http.Form {
  revision: Int,
  reason: Reason,
  x: Microns?,
  y: Microns?,
  z: Microns?,
  u: Microns?,
  v: Microns?,
  w: Microns?,
  password: Password?,
}

fn ProposalForm.value(self, axis: Axis) -> Microns? {
  match axis {
    :x => @x
    :y => @y
    :z => @z
    :u => @u
    :v => @v
    :w => @w
  }
}

pub fn ProposalForm.draft(self) -> Draft {
  claim result.base_revision == @revision and result.reason == @reason
  claim result.changes.get(:x) == @x
    and result.changes.get(:y) == @y
    and result.changes.get(:z) == @z
  claim result.changes.get(:u) == @u
    and result.changes.get(:v) == @v
    and result.changes.get(:w) == @w

  var changes = Offsets()
  for axis in Axis.all {
    if @value(axis) is some(microns) { changes[axis] = microns }
  }

  Draft { base_revision: @revision, changes, reason: @reason }
}

// `typed` is a draft that was refused, to fill the form with.
pub fn html(state: State, viewer: Viewer, key: FrameKey, typed: Draft?) -> Html {
  revision = typed?.base_revision else state.frame(key).revision
  rows = axes.axes_of(state.machine(key.0).limits).map(axis => row(axis, typed?.changes.get(axis)))
  """
    <h2>Propose a change</h2>
    <form method="post" action="/machines/{key.0}/frames/{key.1}/proposals">
      <input type="hidden" name="revision" value="{revision}">
      <p>Give the new value itself, and not the distance to move. Leave an axis blank to keep it as it is.</p>
      <table><thead><tr><th>Axis</th><th>New value (µm)</th></tr></thead><tbody>{rows}</tbody></table>
      <label>Reason <input name="reason" maxlength="500" value="{typed?.reason}" required></label>
      {signing.field(viewer)}
      <button>Send for review</button>
    </form>
    """
}

fn row(axis: Axis, value: Microns?) -> Html {
  "<tr><th>{axis.letter}</th><td>{layout.microns_input(axis.name, "New {axis.letter}", value)}</td></tr>"
}
