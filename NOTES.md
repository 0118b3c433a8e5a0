# Notes

## Open questions about the spec

None.

## Rules that must always hold

1. An approval never lands on a frame that has changed since the proposal was written, even by a
   rename. If any of its frames has, it's refused, and nothing changes.
2. Nobody approves their own proposal, and no offset changes without two technicians. Both are still
   technicians at the approval.
3. A proposal is applied to all of its frames or to none, even in a crash, and no page or download
   shows it partly applied. In each frame it sets the axes that it names to the proposed values, and
   leaves the others exactly as they were.
4. No offset is ever outside its machine's travel limits.
5. What I reviewed is what's applied: a proposal is never edited, and is decided only once.
6. Every approved change stays in the history as it was, with who proposed and approved it, when,
   and the name that its frame had. So machines and accounts are never renamed or removed, and frames
   are never removed. A frame's live offsets are the ones that its latest change there left it with.
7. Only an admin sets up a machine, renames a frame or gives a role, and never their own role. Only a
   technician or an admin adds a frame. Someone without a role learns nothing about the machines,
   frames or proposals.
8. Nobody proposes or approves in my name without my present password, even at a computer where I'm
   signed in. No page or log ever holds a password.
9. No admin undoes a limit that they haven't seen: a limits form is refused if the machine's limits
   have been saved since it was opened.
10. Every change of a machine's limits is on record, with who made it and when, and stays there as
    it was. The latest entry for an axis gives the limits in force.
11. No machine is given the name of another, nor a frame that of another on its machine, even when
    two requests come at once. Case, the size of spaces and invisible characters make no difference.
12. A rename never puts one frame's offsets under a name that last stood for another frame's offsets.
13. A proposal's form that comes back has all that I typed but my password, even for an axis that the
    machine has since lost. It's on a later revision only if it tells me that the frame changed.

## Other rules

### Accounts and passwords

- Anyone may make an account, with no invitation, since the service is for a shop's own network.
  Admins are trusted to give each person one account, and to notice names with look-alike letters.
- There's no password reset. Someone who forgets theirs makes a new account. An admin sets the old
  one to "No access", as for someone who leaves, which also stops its proposals from being approved.
- A wrong, empty or missing password on a proposal or an approval gets 403 and the same page, which
  says why. After five wrong ones, an account's tries are 1.5 s apart. After ten it has one every
  30 s, and a try that's too soon gets 429 and the same page, even with the right password.
- A role that's too low is refused before the password. Whether a proposal or an approval keeps the
  rules is judged after it, when the change is saved.

### Names and reasons

- A machine's or a frame's name is one line of up to 60 characters, and a reason is one line of up to
  500. Each new one needs a character that can be seen. An account's name can't have two spaces in a
  row.
- What can't be seen is the same for all of those: spaces, the characters that Unicode says to
  ignore, U+FFF9 to U+FFFB, and the blank Braille pattern U+2800, which counts as a space.
- A rename, even of just the case or spacing, raises the frame's revision, so the history skips that
  number. Sending the very same name changes nothing, and of two admins' renames the later stands.
- A name belongs to the last frame of its machine that had offsets while so named, and renaming
  another frame that has offsets to it gets 409. In older data it belongs to the frame that has it
  and has offsets, or else to the one in the history's latest line with that name, or else to nobody.
- A proposal's card, review page and refusals name each frame as it was when the proposal was
  written. The card and the review page also give its present name, if that differs.

### Machines and limits

- The only axes are X, Y, Z, U, V and W. Values are whole microns, up to a kilometer from zero, and
  limits include both ends.
- A machine has at most 1,000 frames, and a new frame has no values until its first approval.
- Limits can't be narrowed past a live offset, even on a frame that's no longer used. An axis that
  has a value can't be cleared, or taken off its machine.
- The record of limits has an entry for a machine's creation and for each save that changed a limit,
  newest first. An entry shows just the axes that changed, with "none" for one that was added or
  taken off. Whoever may read the history may read it. A machine that's older than the record starts
  with no entries, and its first has the true old limits.

### Proposing

- A proposal has one reason, one card and one review page, and is decided as a whole. Its frames
  stay in the order that the machine's table had. A technician may have 1,000 pending.
- Choosing no frames or over 50 gets 400, and a frame of another machine gets 404. Ticking over about
  800 makes too long an address, and gets 414. Any other request that neither form could have sent
  gets an error page too.
- "Move all by" adds a signed distance to an axis of every chosen frame, and 0 counts as blank. The
  proposal holds the results.
- A frame whose values wouldn't change is left out. A frame that's kept has every axis that was typed
  for it, even one that's the same as before.
- A form comes back for the first of these that applies:
  1. **A slip, with 400.** That's a value or a distance that isn't a whole number (even -381.000), a
     value of over a kilometer, or a reason that can't be accepted. The message names the first from
     the top, and every field that isn't a whole number is marked.
  2. **Its password,** with 403 or 429.
  3. **A chosen frame that changed after the form showed it, with 409,** even one that would be left
     out. The form names those frames with their new offsets, to be checked and sent again.
  4. **Its values, with 400.** One is outside the limits or on an axis that the machine has lost, or
     an axis that's moved has no value or is also given a new one, or nothing would change. The
     message names the first frame and axis at fault.
  5. **Too many pending proposals,** with 409.

### Reviewing

- Any approved change makes the other pending proposals that share a frame with it stale, even those
  for other axes. They stay in the list, with their edited frames marked, until a technician rejects
  them or their author withdraws them.
- The limits are checked again at approval. A refusal for those, or for an edited frame, names a
  frame at fault.
- Every card and review page gives the largest move above its tables, with its sign, frame and axis.
  Size decides, and the first shown wins a tie. A distance of 0 isn't a move, and if there's no move,
  it says so.
- A frame's page links to the oldest 20 pending proposals that include it and aren't stale, with
  their authors, and says if there are more.

### The history and live pages

- The history has a line for each frame of a proposal, and one page has all of a proposal's lines.
- The CSV has a row for each axis that a change named, oldest first, and within a proposal by frame
  and then by axis. Text that a spreadsheet would run or convert has a ' before it.
- Times are in UTC.
- A frame's page keeps its present name, its offsets and its links live, for everyone who may see
  it. Its heading and its forms change only on a reload. In the form for several frames, only the
  limits are live.
- A review page that updates itself keeps a half-typed password, for as long as the proposal can be
  approved.
- A live page that loses touch with the server says so.
