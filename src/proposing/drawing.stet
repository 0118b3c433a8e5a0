// What the two forms for a proposal draw alike.
import markup { Html }
import ../access { Viewer }
import ../axes { Axis, Limits }
import ../layout
import ../signing
import ../text_rules { max_reason_chars }
import ./sending { Problem }
import ./typing { Contents }

// The machine may have lost an axis since something was typed for it.
pub fn shown_axes(limits: Limits, contents: Contents) -> List<Axis> {
  Axis.all.filter(axis => limits.has(axis) or contents.uses(axis))
}

// A form stays on the revision that it was sent with, unless its problem is that the frame changed.
pub fn shown_revision(contents: Contents, frame_id: Str, problem: Problem?) -> Int {
  problem?.new_revision(frame_id) else contents.row(frame_id).base_revision
}

// A browser would empty a number field that held "-381,000", and count the steps of one that held
// 1.5 from there, so that it refused every whole number. So those come back in a text field.
pub fn input(name: Str, label: Str, cell: Str?) -> Html {
  text = cell else return layout.microns_input(name, label, none)
  number = text.trim().to_int()
  if number is some(microns) and text == "{microns}" {
    return layout.microns_input(name, label, microns)
  }

  "<input type='text' name='{name}' aria-label='{label}' value='{text}' aria-invalid='{number is none}'>"
}

// The reason, the password and the button.
pub fn ending(viewer: Viewer, contents: Contents) -> Html {
  reason: Html = """
    <label>Reason <input name="reason" maxlength="{max_reason_chars}" value="{contents.reason}" required></label>
    """
  "{reason}\n  {signing.field(viewer)}\n  <button>Send for review</button>"
}
