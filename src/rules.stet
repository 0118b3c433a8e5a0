// The rules in NOTES.md, as tests of a change from `before` to `after`. `State.rules` runs them.
// Each part begins with the list of its rules, and then has the test for each.
//
// They don't call the code that decides or applies an approval, so that one slip can't change both.
part rules/proposals, rules/frames, rules/machines

import server/saved_state { Tx }
import ./access { Role }
import ./axes { Axis, Limits, Offsets }
import ./state { Frame, FrameChange, FrameKey, LimitsKey, Proposal, State }
import ./text_rules { appearance }
