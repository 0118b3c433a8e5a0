# Offset Change Approval

This is a web service for a machine shop, where it takes two people to change a work offset. One technician proposes the change, and a second reviews and approves it.

A **work offset** tells a CNC machine where a part sits along one axis, such as X at -381000 microns. A wrong one can crash the spindle into a fixture. A **frame** is one fixture's set of offsets, under a name such as G54. A frame's **revision** starts at 0, and goes up by one each time that a change to it is approved or it's renamed.

A **proposal** gives new offsets for up to 50 frames of one machine, and remembers the revision of each. If any of those frames changes before the approval, the proposal is **stale** and can't be approved. Otherwise it's applied to all of them at once, and goes into the machine's history, which can be downloaded as CSV. Open pages of offsets and proposals update themselves.

## An example

Build the server, and start it with no data and an admin called boss:

```sh
stet build
DATA=tmp/example ADMIN_NAME=boss ADMIN_PASSWORD=boss-runs-the-shop tmp/main
```

People normally use a browser, at http://127.0.0.1:8080. These commands send the same forms from a second terminal:

```sh
cd "$(mktemp -d)"
site=http://127.0.0.1:8080

# Sends a form as one person, and prints the address of the page that it leads to.
send() { curl -fsS -b "$1" -c "$1" -o /dev/null -w '%{redirect_url}\n' "$2" -d "$3"; }

# Ann and Bo make accounts, and the boss makes them both technicians.
send ann $site/join 'name=ann&password=ann-probes-vises'
send bo $site/join 'name=bo&password=bo-checks-twice'
send boss $site/login 'name=boss&password=boss-runs-the-shop'
for person in $(curl -fsS -b boss $site/people | grep -o '/people/[^/]*/role'); do
  send boss $site$person 'role=technician'
done

# The boss adds a machine with its travel limits, and Ann gives it a frame.
vf2=$(send boss $site/machines 'name=VF-2&x_min=-762000&x_max=0')
g54=$(send ann $vf2/frames 'name=G54')

# Ann proposes an offset, and Bo approves it. Each signs with their password.
proposal=$(send ann $g54/proposals 'revision=0&x=-381000&reason=Probed+the+vise&password=ann-probes-vises')
send bo $proposal/approve 'password=bo-checks-twice'
curl -fsS -b bo $vf2/history.csv
```

The last command prints the history, with your own times in it. This is the frame's first X, so the row has no old value and no move.

```csv
approved_at,machine,frame,revision,axis,old_microns,new_microns,move_microns,proposed_by,proposed_at,approved_by,reason
"2027-01-07T21:10:35.479Z","VF-2","G54","1","X","","-381000","","ann","2027-01-07T21:10:35.460Z","bo","Probed the vise"
```

## Using it in a browser

Everyone makes their own account, and an admin gives it a role under **People**. Operators see offsets and history. Technicians also add frames, and propose and review changes. Admins also set up machines and people.

- To propose a change, use the form on a frame's page. For several frames, follow **Propose a change to several frames** from the machine's page, and give either new values or a distance to **Move all by**.
- To review one, open it from **Pending proposals**, and check its largest move and its tables. Then approve it with your password, or reject it.
- To see who changed a machine's travel limits, and when, follow **Changes of limits** from its page.
- To correct a frame's name, open **Rename** on its page as an admin.

## Settings

| Setting | Meaning |
|-|-|
| `ADMIN_NAME`, `ADMIN_PASSWORD` | An admin to add, the first time that the server starts with that name |
| `HOST`, `PORT` | Where it listens, which is 127.0.0.1 and 8080 by default |
| `DATA` | The folder for its data, which is `data` by default |
| `HOSTS`, `STET_BEHIND_PROXY` | To serve other computers, put it behind a proxy that has TLS, and set these to its public name and `https` |

## Warnings and limits

**Admins, sign out of a shared computer.** Giving roles, changing limits and renaming frames ask for no password, so anyone could do those in your name. And nobody should let a shared browser save their password.

**Take a backup before you upgrade,** if you may go back. Older data opens with the same history and pending proposals, but earlier builds may refuse what a later one has saved.

- **A form is lost if your session has ended** by the time that you send it. It's also lost if you've lost your role, if the save fails, or if it's over 64 KiB. Otherwise a refused proposal comes back with what you typed.
- Rejecting takes no password, so anyone at a technician's open session can reject a proposal in their name.
- Renames and roles aren't on record. No page tells who renamed a frame or gave a role, or when.
- One admin can widen a travel limit, with no second person. That's on record under **Changes of limits**, but a review doesn't show it.
- First values don't count in the largest move, so check them in a review's tables.
- A new frame may reuse a name that's in the history, as may any frame that has no offsets yet. The history and the CSV can then have two frames under one name.

## What's proved

The compiler proves these for every request. `stet prove --list-claims` gives their exact terms.

- **Two people make every change.** Offsets change only by an approval, and the approver's account is never the proposer's. Both are technicians or admins at the approval, and neither can sign unless their password has just been accepted.
- **What was reviewed is what's applied.** A proposal is never edited, is decided only once, and can't be approved once it's stale. In every one of its frames, an approval sets the axes that it names and leaves the others as they were. A refused approval changes nothing.
- **No offset is outside its machine's travel limits,** even after an admin changes those. New limits are refused if others have been saved since the revision that their form gave.
- **A proposal holds what was asked for.** Each number is read as it was typed, and a distance is added to the frame's live value. A move, in a review or the CSV, is the new value less the old, and no move in a proposal is larger than its "largest move".
- **Good work isn't refused.** Once the password is accepted, a technician's proposal is saved if its frames are unchanged, it gives at least one a different value, every value and distance fits, and they have fewer than 1,000 pending. An approval is refused only if it would break one of the promises above. A panic or a failed save isn't ruled out.
- **The history is true.** It has all of a machine's approved proposals and nothing else, with who signed each one and when, and the names that its frames had. A frame's live offsets are the ones that its latest approval left. Every change of limits is on record too, and stays as it was.
- **Each job takes its role.** Only an admin adds a machine, changes its limits, renames a frame or gives a role, apart from the role that `ADMIN_NAME` gives. Only a technician or an admin adds a frame.
- **A rename keeps a frame's offsets.** It never gives a frame a name that another frame of its machine has. If the frame has offsets, it also can't take a name that's saved as having stood for another frame's.

The proofs take it that only this program has written the data, and they trust the order of the roles, and the server library's sign-in, passwords, store and reading of forms. They can't tell if two accounts are one person, or if the clock is right.

## What's only tested

- What a page or the CSV shows is only tested. That includes whether each number, field and button is in the right place, which refusal is given, and what a form holds when it comes back.
- So is what counts as the same name, or as a name or a reason that can be seen. Two names can still look alike, as with a Latin and a Cyrillic "a".
- Tests check who may read each page, that the password which is checked is the form's and is still current, that wrong guesses are slowed, and that no page, log or file holds a password.
- They check that data from earlier builds opens, and that the right owner is found for a name that was given up in it.
- They run changes at the same moment as others, and during crashes, power losses and disk faults. They also compare the whole server with a plain model, and cover the smaller rules in NOTES.md.
- Live updates are tested against a fake browser, and not a real one.

NOTES.md has the program's rules, and AGENTS.md says where things are in the code.
