# Notes

## Open questions about the spec

- **Who is a technician?** The spec doesn't say where accounts come from. Here anyone may make an
  account, which can do nothing until an admin gives it a role. The service tells people apart by
  account, so the two-person rule rests on admins giving each person just one. An admin is a
  technician too, and could give a second account of their own a role.
- **Can a frame be edited in any way but an approval?** Here it can't, since sites require two
  people for every change. So a new frame has no values at all until its first approval.
- **What if the travel limits are narrowed past a live offset?** Here that's refused, until two
  technicians have moved the offset. One admin sets the limits alone.
- **Are there rotary axes?** Values are in microns, so there are only linear ones: X, Y, Z, U, V and W.

## Rules that must always hold

1. An approval never lands on a frame that has changed since the proposal was written. It's
   refused, and nothing changes.
2. Nobody approves their own proposal, and no offset changes without two technicians.
3. An approval sets the axes that its proposal names to the proposed values, and leaves the others
   exactly as they were.
4. No offset is ever outside its machine's travel limits.
5. What I reviewed is what's applied: a proposal is never edited, and is decided only once.
6. Every approved change is in the history, and stays there as it was.
