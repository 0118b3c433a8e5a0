# Notes

## Open questions about the spec

None.

## Rules that must always hold

1. An approval never lands on a frame that has changed since the proposal was written. If any of
   its frames has, it's refused, and nothing changes. A rename is such a change.
2. Nobody approves their own proposal, and no offset changes without two technicians. Both are still
   technicians at the approval.
3. In each of its frames, an approval sets the axes that its proposal names to the proposed values,
   and leaves the others exactly as they were.
4. No offset is ever outside its machine's travel limits.
5. What I reviewed is what's applied: a proposal is never edited, and is decided only once.
6. Every approved change is in the history, and stays there as it was, with the name that its frame
   had then. So machines and accounts are never renamed or removed, and frames are never removed.
7. The history says truly who proposed and who approved each change, and when. A frame's live
   offsets are the ones that its latest change there left it with.
8. Only an admin sets up a machine, and only a technician adds a frame.
9. Only an admin gives roles. They may change anyone's but their own.
10. Someone without a role learns nothing about the machines, frames or proposals.
11. No admin undoes a limit that they haven't seen: a limits form is refused if the machine's limits
    have been saved since it was opened.
12. Nobody proposes or approves in my name without my password, even at a computer where I'm signed
    in. No page or log ever holds a password.
13. Every change of a machine's limits is on record, with who made it and when, and stays there as
    it was. The latest entry for an axis gives the limits in force.
14. A proposal is applied to all of its frames or to none, even in a crash, and no page or download
    ever shows it partly applied.
15. Only an admin renames a frame.
16. A rename never leaves two frames of a machine with the same name, even when two requests come at
    once.
17. A proposal's form that comes back has all that I typed but my password, and is on a later revision
    only if it tells me that the frame changed.
18. Renames never put one frame's offsets under a name that last stood for another frame's offsets.

## Other rules

- Anyone may make an account, with no invitation, since the service is for a shop's own network.
  Admins are trusted to give each person one account, to close a replaced one, and to notice names
  with look-alike letters.
- Proposing and approving take the signed-in account's present password, every time. A wrong, empty
  or missing one gets 403 and the same page, which says why. A proposal's form keeps its values,
  its distances, its reason and the revisions that it was written for.
- After five wrong passwords at those forms, an account's tries are 1.5 s apart. After ten it has
  one every 30 s, and a try that's too soon gets 429 and the same page, even with the right password.
- The right password overrides nothing. The other refusals come after it, and are judged when the
  change is saved. A role that's too low, or a slip, is refused before it.
- A slip is a value or a distance that isn't a whole number (even -381.000), a value of over a
  kilometer, or a reason that can't be accepted. Either form comes back with 400, the slip as it was
  typed, and the revisions that it had. The message names the first slip from the top, and every field
  that isn't a whole number is marked. A request that neither form could have sent, or one of over
  64 KiB, gets an error page.
- A form that comes back keeps a value or a distance for an axis that the machine has since lost, and
  gets 400 for it until it's cleared.
- A review page that updates itself keeps a half-typed password, for as long as the proposal can
  be approved.
- A frame's offsets change only by an approval, so a new one has no values until its first.
- A frame's new name follows the rules for a new frame's, but doesn't clash with its own. Sending the
  very same name changes nothing. Of two admins' renames, the later one stands.
- A name belongs to the last frame of its machine that had offsets while so named. Renaming another
  frame that has offsets to it gets 409. A frame with no offsets, new or renamed, may take any name
  that's not in use, and owns it from its first approval.
- In data from before that rule, a name belongs to the frame that has it and has offsets, or else to
  the one in the history's latest line with that name. If it's in neither, it's nobody's.
- A rename, even of just the case or spacing, raises the frame's revision by one. So its pending
  proposals become stale, a proposal's form that was open gets 409, and the history skips that number.
- A proposal's card, review page and refusals, the history and the CSV name each frame as it was when
  the proposal was written. The card and the review page also give its present name, if that differs.
- A frame's open page gives its present name above its offsets. Its heading and its forms change only
  on a reload.
- There are only linear axes: X, Y, Z, U, V and W.
- One admin changes a machine's limits. They can't be narrowed past a live offset, even on a frame
  that's no longer used.
- The record of limits has an entry for a machine's creation and for each save that changed a limit,
  newest first. An entry shows just the axes that changed, with "none" for one that was added or
  taken off. Whoever may read the history may read it.
- A machine that's older than the record starts with no entries, and its first has the true old
  limits.
- A proposal changes 1 to 50 frames of one machine. It has one reason, one card and one review page,
  and is approved, rejected or withdrawn as a whole. Its frames stay in the order that the machine's
  table had when it was written. Choosing none or over 50 gets 400, and a frame of another machine
  gets 404. Ticking over about 800 makes too long an address, and gets 414.
- In the form for several frames, the offsets stay as they were shown, and only the limits are live.
- Each frame is based on the revision that its form showed. If any chosen frame changed while that
  was being typed, even one that would be left out, the form comes back with 409, and names those
  frames with their new offsets. It's to be checked and sent again, with the password typed afresh.
  That refusal comes after a slip's, and before the other refusals of values.
- "Move all by" adds a signed distance to an axis of every chosen frame, and 0 counts as blank. The
  proposal holds the results. It's refused if a chosen frame has no value on that axis, or is also
  given a new one. The message names the first frame and axis at fault.
- A frame whose values wouldn't change is left out of its proposal. A frame that's kept has every
  axis that was typed for it, even one that's the same as before.
- A proposal has to move at least one axis, and is refused at once if a value is outside the limits.
  The limits are checked again at approval, and include both ends.
- Any approved change makes every other pending proposal that shares a frame with it stale, even one
  for other axes. They stay in the list, with their edited frames marked, until a technician rejects
  them or their author withdraws them.
- An approval that's refused for an edited frame, or for the limits, names a frame at fault.
- Every card and review page gives the largest move above its tables, with its sign, frame and axis.
  Size decides, and the first shown wins a tie. A first value isn't a move, and nor is a distance
  of 0. If there's no move, it says so.
- A frame's page links to the oldest 20 pending proposals that include it and aren't stale, with
  their authors, and says if there are more. It updates live, for everyone who may see the frame.
- An axis that has a value can't be cleared, or taken off its machine.
- Someone who leaves is set to "No access".
- There's no password reset. Someone who forgets theirs makes a new account, and an admin sets the
  old one to "No access", which also stops them from approving its proposals.
- Machine names are unique, as are the frame names on one machine, whatever their case, the size of
  their spaces or any invisible characters. An account's name can't have two spaces in a row.
- Machine and frame names are one line of up to 60 characters, and a reason is one line of up to 500.
  Each needs a character that can be seen. Values are whole microns, up to a kilometer from zero.
- What can't be seen is the same for names, reasons and accounts: spaces, the characters that Unicode
  says to ignore, U+FFF9 to U+FFFB, and the blank Braille pattern U+2800, which counts as a space.
  Names and reasons that were saved before they were refused stay as they are.
- A machine has at most 1,000 frames, and a technician at most 1,000 pending proposals.
- The history has a line for each frame of a proposal, and one page has all of a proposal's lines.
- The CSV has a row for each axis that a change named, oldest first, and within a proposal by frame
  and then by axis. An axis's first value has no old value or distance. Text that a spreadsheet would
  run or convert has a ' before it.
- Times are in UTC.
- A live page that loses touch with the server says so.
