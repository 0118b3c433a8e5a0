# Offset Change Approval

A web service for changing a machine's work offsets under a two-person rule. One technician proposes new axis values for up to 50 fixture frames of a machine, and a second approves them. Each signs with their password. An approval is applied to all of those frames or to none, and is refused if any has changed since the proposal was written. Open pages of offsets and proposals update themselves, and each machine's history of approved changes can be downloaded as CSV. Changes of a machine's travel limits have a record of their own.

## Running it

    stet build
    ADMIN_NAME=boss ADMIN_PASSWORD='choose a long one' tmp/main

Then open http://127.0.0.1:8080.

1. Sign in as the admin, and add a machine with its travel limits.
2. Have everyone else make an account, and give each a role under **People**. Operators see offsets and history, technicians also propose and review, and admins also set up machines and people.
3. As a technician, open the machine, add a frame such as G54, and propose its values in microns, with your password.
4. To change several frames at once, follow **Propose a change to several frames** from the machine's page, and tick them. Give new values, or a distance to **Move all by**.
5. As another technician, open the proposal from **Pending proposals**, and check its largest move and its tables. Approve it with your password, or reject it.
6. To see who changed a machine's limits, and when, follow **Changes of limits** from its page or its history.
7. To correct a frame's name, open **Rename** on its page as an admin. Its pending proposals become stale, and its history keeps the names that it had.

**Admins, sign out of a shared computer.** Giving roles, changing limits and renaming frames ask for no password, so anyone could do those in your name. And nobody should let a shared browser save their password.

Older data opens with the same history and pending proposals. A machine that's older than the record of limits starts with no entries. **Take a backup before you upgrade** if you may go back, since proposals and renamed frames are now saved in a form that earlier builds refuse.

| Setting | Meaning |
|-|-|
| `ADMIN_NAME`, `ADMIN_PASSWORD` | An admin to add, the first time that the server starts with that name |
| `HOST`, `PORT` | Where it listens, which is 127.0.0.1 and 8080 by default |
| `DATA` | The folder for its data, which is `data` by default |
| `HOSTS`, `STET_BEHIND_PROXY` | To serve other computers, put it behind a proxy that has TLS, and set these to its public name and `https` |

## What's proved

These hold for every route, and each change is also checked against them before it's saved:

- A proposal is approved only while each of its frames is at the revision that it was based on, and the approval raises each of those revisions by one.
- A frame's offsets change only by an approval. The proposer and the approver are different accounts, and both are technicians or admins at the approval, as the proposer was when they wrote it.
- In every one of its frames, an approval sets the axes that it names to the proposed values, and leaves the others as they were. So no change saves a proposal as partly applied.
- Every offset is within its machine's travel limits, even after an admin changes those.
- A proposal is never edited or removed, and is decided only once. Machines are never renamed or removed, and frames are never removed.
- Only an admin renames a frame. A rename keeps the frame's offsets and raises its revision, so no proposal that was written before it can be approved.
- A frame is never added with, or renamed to, a name that another frame of its machine has. Which names count as the same is only tested.
- Each proposal and decision is saved with the account that made it, that account's name, and the server's time.
- Only an admin adds a machine or changes its limits, and only a technician or an admin adds a frame.
- A machine's creation, and each save that changes a limit, adds an entry with the true old and new limits, the admin's account and name, and the server's time. Nothing else adds one, and none is ever edited or removed.

These are proved too, but nothing checks them as the server runs:

- A proposal's old values are the ones that its approval replaces. A frame's live offsets are the ones that its latest approval left, and no two of its approvals were based on the same revision. The latest entry for an axis gives the limits in force. These, and the proof about travel limits, take it that only this program has written the data.
- A proposal keeps the name that each of its frames had when it was written, whatever they're called later, and can be approved only while they still have those names. This too takes it that only this program has written the data. That the pages and the CSV show those names is only tested.
- A rename is accepted if, and only if, an admin sends it for a frame of that machine, with its present name or a visible one that the machine's other frames don't have. That frame then has the name, and no other frame or proposal changes. Which refusal comes back is only tested.
- A machine's history has all of its approved proposals, and nothing else. Putting them in order, and into pages and a file, is only tested.
- The functions that propose and approve succeed only for an account whose password the server library has just accepted. That the routes pass on the form's password, and that it's still the present one when the change is saved, is only tested.
- With the right password, an approval is refused only if the proposal doesn't exist or it would break a rule above. One that isn't refused is applied to all of its frames, and no others. A refused one changes nothing.
- A technician's proposal of 1 to 50 frames is accepted if, and only if, it has the right password, every chosen frame is the machine's and at the revision that the form gave, some value would change, every result is within the limits, each distance has a value to move from and no new value beside it, and they have fewer than 1,000 pending. Which refusal comes back, and what it names, is only tested.
- A proposal holds just the chosen frames that would change. Each has the values that were typed for it, and its live values plus the distances, and no others. Their order is only tested.
- Each field of the proposal and limits forms is read for the axis that it's named after, and in the form for several frames, for the frame in the same position. That each input is in the right place on its page is only tested.
- A distance, on a review page or in the CSV, is the new value less the old. A CSV row has its axis, its old and new values and both people's names in the right columns. A review page works out a table for every frame, with a row for every axis that's named. That the page shows those rows, with each number in its place, is only tested.
- The move that's picked as a proposal's largest is one of its own, and none is larger. None is picked only if nothing moves, leaving first values aside. Which wins a tie, and that the page shows it, is only tested.
- The axes that are picked for an entry's rows are just those that changed. That the page shows them, with each number in its place, and the entries' order and pages, is only tested.
- A limits form is refused if the limits have been saved since the revision that it names. That the page puts the right revision in its form is only tested.
- Only an admin gives a role, and never to themselves. The exception is the admin whom `ADMIN_NAME` adds at startup.

The compiler also refuses code that renames or removes an account, and a handler outside `src/accounts.stet` and `src/live.stet` that takes `Anyone` or `SignedIn` in place of a role.

The proofs trust the server library's sign-in, check of passwords, accounts, store and reading of forms, and the order of the roles in `src/access.stet`. They can't tell if two accounts are one person, or if the clock is right. Those that say a request is accepted are about the function that makes the change, and don't rule out a panic or a failed save.

## What's only tested

- That the routes work from end to end. They're compared with a plain model that has two machines, six frames, all six axes, renames, and people whose roles change.
- That the Approve and Reject buttons act on the proposal that their page shows, and that a rejection leaves other proposals alone.
- The rest of what the pages and the CSV show, including the times, the order of the history the warning that a frame was edited, and a frame's links to pending proposals.
- That no page or download shows a proposal partly applied.
- That a refused password gets its page back, with a proposal form's values and revisions, that wrong guesses are slowed, and that no page, log or file holds a password.
- That data from earlier builds opens, and that its proposals are converted truly.
- Who may read each page, and that someone without a role can't learn what's in the shop from any reply.
- The smaller rules in NOTES.md, such as unique names for machines and the most frames that a machine may have.
- Approvals, renames and saves of limits at the same moment as other changes, and during crashes, power losses and disk faults.
- Live updates, and that they keep a half-typed password. The pages' script is tested against a fake browser, and not a real one.

## The code

`src/state.stet` has the data and every change to it, `src/drafts.stet` works out the values that a proposal asks for, `src/approval.stet` decides on an approval, `src/signing.stet` checks a password, `src/rules.stet` states the rules for each change, and `src/valid_state.stet` those for the data as a whole. The other modules are mostly pages. NOTES.md has the rules that must always hold, and the smaller ones.
