// Which frame is at fault when a proposal's form is refused. It travels as the frame's own id, on
// the error itself, since that's all that a failed write gives back.
import error

pub fn on_frame(frame_id: Str, take failure: error.Error) -> error.Error {
  error.with_attachment(failure, "frame", copy frame_id.bytes)
}

pub fn frame_at_fault(failure: error.Error) -> Text? {
  [("frame", id)] = failure.attachments() else return none
  id.utf8_lossy()
}
