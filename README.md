# Offset Change Approval

A web service for changing a machine's work offsets under a two-person rule. One technician proposes new axis values for a fixture frame, and a second approves them. An approval is refused if the frame has changed since the proposal was written. Open pages update themselves, and each machine's history of approved changes can be downloaded as CSV.

## Running it

    stet build
    ADMIN_NAME=boss ADMIN_PASSWORD='choose a long one' tmp/main

Then open http://127.0.0.1:8080.

1. Sign in as the admin, and add a machine with its travel limits.
2. Have everyone else make an account, and give each a role under **People**. Operators see offsets and history, technicians also propose and review, and admins also set up machines and people.
3. As a technician, open the machine, add a frame such as G54, and propose its values in microns.
4. As another technician, open the proposal from **Pending proposals**, and approve or reject it.

| Setting | Meaning |
|-|-|
| `ADMIN_NAME`, `ADMIN_PASSWORD` | An admin to add, the first time that the server starts with that name |
| `HOST`, `PORT` | Where it listens, which is 127.0.0.1 and 8080 by default |
| `DATA` | The folder for its data, which is `data` by default |
| `HOSTS`, `STET_BEHIND_PROXY` | To serve other computers, put it behind a proxy that has TLS, and set these to its public name and `https` |

## What's proved

These hold for every route, and each change is also checked against them before it's saved:

- A proposal is approved only while its frame is at the revision that it was based on, and the approval raises that revision.
- A frame's offsets change only by an approval. The proposer and the approver are different accounts, and each was a technician or an admin when they acted.
- An approval sets the axes that it names to the proposed values, and leaves the others as they were.
- Every offset is within its machine's travel limits, even after an admin changes those.
- A proposal is never edited or removed, and is decided only once.

It's also proved that a proposal's old values are the ones that its approval replaces, and that a refused approval changes nothing. The function that decides on an approval is proved to refuse only if it would break one of those rules, or the proposer is no longer a technician. The proofs trust the server library's sign-in and store, and can't tell if two accounts are one person.

## What's only tested

- That the forms' values reach the right axes, and that a proper approval goes through.
- What the pages and the CSV show, including distances, and that the history lists every approved change in order.
- Who may read pages and give roles, and looking up the proposer's present role.
- Approvals at the same moment, and during crashes, power losses and disk faults.
- Live updates. The pages' script is tested against a fake browser, and not a real one.

## The code

`src/state.stet` has the data and every change to it, `src/approval.stet` decides on an approval, and `src/rules.stet` states the rules. The other modules are mostly pages. NOTES.md has the open questions and the smaller rules.
