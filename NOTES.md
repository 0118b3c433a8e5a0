# Notes

## Open questions about the spec

- **Who is a technician?** The spec doesn't say where accounts come from. Here anyone may make an
  account, which can do nothing until an admin gives it a role. The service tells people apart by
  account, so the two-person rule rests on admins giving each person just one. An admin is a
  technician too, and could give a second account of their own a role. Someone who replaces a
  forgotten account can approve its proposals, until an admin sets it to "No access".
- **Should people join by invitation instead?** Here a stranger can make 600 accounts an hour. They
  stay on the People page for good, and stop others at that address from joining meanwhile. A name
  may also copy another with letters that look alike, such as a Cyrillic А, as may a frame's.
- **Should an approval ask for the password?** Here it doesn't, and a sign-in lasts 30 days. So on a
  shared computer, anyone can approve as the technician who didn't sign out.
- **Can a frame be edited in any way but an approval?** Here it can't, since sites require two
  people for every change. So a new frame has no values at all until its first approval.
- **What if the travel limits are narrowed past a live offset?** Here that's refused, until two
  technicians have moved the offset, even on a frame that's no longer used.
- **Should a change of limits take two people?** Here one admin makes it alone, and it isn't in the
  history.
- **Are there rotary axes?** Values are in microns, so there are only linear ones: X, Y, Z, U, V and W.

## Rules that must always hold

1. An approval never lands on a frame that has changed since the proposal was written. It's
   refused, and nothing changes.
2. Nobody approves their own proposal, and no offset changes without two technicians. Both are still
   technicians at the approval.
3. An approval sets the axes that its proposal names to the proposed values, and leaves the others
   exactly as they were.
4. No offset is ever outside its machine's travel limits.
5. What I reviewed is what's applied: a proposal is never edited, and is decided only once.
6. Every approved change is in the history, and stays there as it was. So machines, frames and
   accounts are never renamed or removed.
7. The history says truly who proposed and who approved each change, and when. A frame's live
   offsets are the ones that its latest change there left it with.
8. Only an admin sets up a machine, and only a technician adds a frame.
9. Only an admin gives roles. They may change anyone's but their own.
10. Someone without a role learns nothing about the machines, frames or proposals.
11. No admin undoes a limit that they haven't seen: a limits form is refused if the machine's limits
    have been saved since it was opened.

## Other rules

- A proposal is based on the revision that its form showed. If the frame changed while it was being
  typed, the form comes back to be checked and sent again.
- A proposal has to move at least one axis, and is refused at once if a value is outside the limits.
  The limits are checked again at approval, and include both ends.
- Any approved change makes a frame's other pending proposals stale, even those for other axes.
  They stay in the list, marked, until a technician rejects them or their author withdraws them.
- An axis that has a value can't be cleared, or taken off its machine.
- Someone who leaves is set to "No access".
- There's no password reset. Someone who forgets theirs makes a new account, and an admin sets the
  old one to "No access", which also stops them from approving its proposals.
- Machine names are unique, as are the frame names on one machine, whatever their case, the size of
  their spaces or any invisible characters. An account's name can't have two spaces in a row.
- Machine and frame names are one line of up to 60 characters, of which at least one can be seen. A
  reason is one line of up to 500. Values are whole microns, up to a kilometer from zero.
- A machine has at most 1,000 frames, and a technician at most 1,000 pending proposals.
- The CSV has a row for each axis that a change named, oldest first. An axis's first value has no
  old value or distance. Text that a spreadsheet would run or convert has a ' before it.
- Times are in UTC.
- A live page that loses touch with the server says so.
