# Offset Change Approval

A web service for changing a machine's work offsets under a two-person rule. One technician proposes new axis values for up to 50 fixture frames of a machine, and a second approves them. Each signs with their password. An approval is applied to all of those frames or to none, and is refused if any has changed since the proposal was written. Open pages of offsets and proposals update themselves, and each machine's history of approved changes can be downloaded as CSV. Changes of a machine's travel limits have a record of their own.

## Running it

    stet build
    ADMIN_NAME=boss ADMIN_PASSWORD='choose a long one' tmp/main

Then open http://127.0.0.1:8080.

1. Sign in as the admin, and add a machine with its travel limits.
2. Have everyone else make an account, and give each a role under **People**. Operators see offsets and history, technicians also propose and review, and admins also set up machines and people.
3. As a technician, open the machine, add a frame such as G54, and propose its values in microns, with your password.
4. To change several frames at once, follow **Propose a change to several frames** from the machine's page, and tick them. Give new values, or a distance to **Move all by**.
5. As another technician, open the proposal from **Pending proposals**, and check its largest move and its tables. Approve it with your password, or reject it.
6. To see who changed a machine's limits, and when, follow **Changes of limits** from its page or its history.
7. To correct a frame's name, open **Rename** on its page as an admin. Its pending proposals become stale, and its history keeps the names that it had. A frame that has offsets can't take a name that last stood for another frame's offsets.

**Admins, sign out of a shared computer.** Giving roles, changing limits and renaming frames ask for no password, so anyone could do those in your name. And nobody should let a shared browser save their password.

Older data opens with the same history and pending proposals. A machine that's older than the record of limits starts with no entries. **Take a backup before you upgrade** if you may go back, since proposals and renames are now saved in a form that earlier builds refuse.

| Setting | Meaning |
|-|-|
| `ADMIN_NAME`, `ADMIN_PASSWORD` | An admin to add, the first time that the server starts with that name |
| `HOST`, `PORT` | Where it listens, which is 127.0.0.1 and 8080 by default |
| `DATA` | The folder for its data, which is `data` by default |
| `HOSTS`, `STET_BEHIND_PROXY` | To serve other computers, put it behind a proxy that has TLS, and set these to its public name and `https` |

## Limits

- Rejecting takes no password, so anyone at a technician's open session can reject a proposal in their name.
- Renames and roles aren't on record. No page tells who renamed a frame or gave a role, or when.
- One admin can widen a travel limit, with no second person. That's on record under **Changes of limits**, but a review doesn't show it.
- First values don't count in the largest move, so check them in a review's tables.
- A new frame may reuse a name that's in the history, as may any frame that has no offsets yet. The history and the CSV can then have two frames under one name.

## What's proved

These hold for every route, and each change is also checked against them before it's saved:

- A proposal is approved only if none of its frames has changed since it was written. Every approval or rename of a frame counts as a change, and raises its revision by one.
- A frame's offsets change only by an approval.
- The proposer and the approver are different accounts. Both are technicians or admins at the approval, as the proposer was when they wrote it.
- In every one of its frames, an approval sets the axes that it names to the proposed values, and leaves the others as they were. So no proposal is saved as partly applied.
- Every offset is within its machine's travel limits, even after an admin changes those.
- A proposal is never edited or removed, and is decided only once. Machines are never renamed or removed, and frames are never removed.
- Only an admin adds a machine, changes its limits or renames a frame. Only a technician or an admin adds a frame.
- A frame is never given a name that another frame of its machine has at the time.
- When a frame that has offsets is renamed, its old name is saved as belonging to it. No other frame that has offsets is renamed to that name while it does. For names that were given up under earlier builds, the owner is found in the history, and that's only tested.
- Each proposal and decision is saved with the signed-in account, its name and the server's time.
- Adding a machine or changing its limits puts the old and new limits on record, with the admin's account and name, and the server's time. Nothing else adds to that record, and nothing in it is edited or removed.

These are proved too, but nothing checks them as the server runs.

**Proposing and approving**

- Both need the account's password to have just been accepted. That it's the one from the form, and is still the present one when the change is saved, is only tested.
- Once the password is accepted, a technician's proposal of 1 to 50 frames is saved if, and only if:
  - every chosen frame is the machine's, and is still at the revision that the form gave
  - some value would change, and every new value is within the limits
  - an axis that's moved by a distance has a value in every chosen frame, and isn't also given a new one
  - they have fewer than 1,000 proposals pending.
- What's typed into either form is read if, and only if, its values are whole numbers within a kilometer of zero, its distances are whole numbers that fit in 64 bits, and its reason is valid and can be seen. Each number is read as it was typed.
- A proposal holds just the chosen frames that would change. Each has the values that were typed for it, and its live values plus any distances, and no others.
- Once the password is accepted, an approval is refused only if the proposal doesn't exist or it would break a rule in the first list. A refused approval changes nothing. One that goes through changes no frame outside its proposal.

**Reviews and the history**

- A proposal's old values are the ones that its approval replaces.
- A review works out a table for every frame of the proposal, with a row for every axis that it names. A distance, there or in the CSV, is the new value less the old.
- The "largest move" is one of the proposal's own, and none is larger. It's missing only if nothing moves. An axis's first value isn't a move.
- A machine's history has all of its approved proposals, and nothing else.
- A frame's live offsets are the ones that its latest approval left. No two of its approvals were based on the same revision.
- A proposal keeps the names that its frames had when it was written, and can be approved only while they still have them.
- A CSV row has its axis, its old and new values and both people's names in the right columns.

**Admins' changes**

- An admin can rename a frame to any valid name that the machine's other frames don't have, unless it has offsets and the name belongs to another frame. No offset, other frame or proposal changes, and sending the very same name changes nothing. That no name is wrongly taken to be another frame's is only tested.
- A limits form is refused if the limits have been saved since the revision that it gave.
- In the record of limits, an entry lists just the axes that changed, and the latest entry for an axis gives the limits in force.
- Only an admin gives a role, and never to themselves. The exception is the admin whom `ADMIN_NAME` adds at startup.

The compiler also refuses code that renames or removes an account, and a handler outside `src/accounts.stet` and `src/live.stet` that takes `Anyone` or `SignedIn` in place of a role.

### Where the proofs stop

- **What counts as the same name, or as a visible name or reason, is only tested.** Two names can still look alike, as with a Latin and a Cyrillic "a".
- **What reaches a page or the CSV is only tested.** That includes whether every row is shown, in order, with each number in its place and the right frame's name. It also includes which refusal comes back, and which of two equal moves is called the largest.
- **How a form is drawn is only tested.** Each offset, distance and limit that's sent is proved to be read for its own axis and frame. It isn't proved that the page puts each field in the right place, or gives the form the right revision.
- "Is saved" and "can rename" don't rule out a panic or a failed save. And after too many wrong passwords, even the right one has to wait.
- The proofs take it that only this program has written the data. They trust the server library's sign-in, check of passwords, accounts, store and reading of forms, and the order of the roles in `src/access.stet`.
- They can't tell if two accounts are one person, or if the clock is right.

## What's only tested

- That the routes work from end to end. They're compared with a plain model that has two machines, six frames, all six axes, renames, and people whose roles change.
- That the Approve and Reject buttons act on the proposal that their page shows, and that a rejection leaves other proposals alone.
- The rest of what the pages and the CSV show, including the times, the order of the history, the warning that a frame was edited, and a frame's links to pending proposals.
- That no page or download shows a proposal partly applied.
- That a refused proposal's form comes back with all that was typed but the password, says what's wrong and where, and is on a later revision only if it says that the frame changed.
- That a refused password gets its page back, that wrong guesses are slowed, and that no page, log or file holds a password.
- That data from earlier builds opens, and that its proposals are converted truly.
- Who may read each page, and that someone without a role can't learn what's in the shop from any reply.
- The smaller rules in NOTES.md, such as unique names for machines and the most frames that a machine may have.
- Approvals, renames and saves of limits at the same moment as other changes, and during crashes, power losses and disk faults.
- Live updates, and that they keep a half-typed password. The pages' script is tested against a fake browser, and not a real one.

## The code

`src/state.stet` has the data and every change to it, `src/typing.stet` reads what was typed into a proposal's form, `src/sending.stet` saves it or brings the form back, `src/drafts.stet` works out the values that a proposal asks for, `src/approval.stet` decides on an approval, `src/signing.stet` checks a password, `src/rules.stet` states the rules for each change, and `src/valid_state.stet` those for the data as a whole. The other modules are mostly pages. NOTES.md has the rules that must always hold, and the smaller ones.
