# Reviews

## 2027-01-07, at 71f2d9a

One small bug. I found no way to approve a stale proposal or one's own, to pass a travel limit, or to lose an approved change.

### Bug: a blank character gets past the rules for names

- **Input.** VF-2 has G54, G55 and G56. An admin renames G55 to "G54" followed by U+2800, the blank Braille pattern (`name=G54%E2%A0%80`), and renames G56 to U+2800 alone.
- **Right answer.** 409, and then 400. NOTES.md says that names are unique whatever their invisible characters, and need a character that can be seen. U+200B and U+3164 after "G54" both get 409, and an account's name with U+2800 is refused as invisible.
- **What it did.** Both got 303. The table then has two rows that read G54, and one whose link is blank. Adding a frame or a machine accepts such names too. It takes a pasted character, so it's unlikely to happen by accident.

### For the owner to decide

These follow README.md and NOTES.md, but could hurt someone. I tried each.

1. **One admin can change which offsets a name stands for.** G54 had X -100000 and G55 had X -500000. Three renames (G54 to "t", G55 to G54, "t" to G55) left the table showing G54 at X -500000. That took no second person and no password, and no page tells who renamed a frame, or when. The history and the CSV still gave -100000 as G54's latest value. Should a rename be on record, as limits are? Should it take two people if the frame has values, or if the name was another frame's?
2. **The CSV can't tell apart two frames that have had the same name.** After that swap and one more approval, its G54 rows go to -100000 and then from -500000, with no change in between. Renaming G54 to "old" and adding a new G54 gives two rows for "G54, revision 1, X". The history's page has the same gap, though its links lead to the present names. Should both give a frame's present name or id too?
3. **Whoever has an admin's open session can change offsets alone.** They make two accounts, give both a role with no password, propose with one and approve with the other. No page tells who gave a role. An account's name may also look like another's: "аnn" with a Cyrillic а is accepted beside "ann", as is a frame "G５４" with wide digits beside G54. Should giving a role take the admin's password?
4. **Rejecting takes no password.** Anyone at Bo's open session can reject any proposal for good, and its page says "Rejected by bo". README.md's warning about shared computers is only for admins.

### What I tried

All of it was over HTTP against the built program. There's no browser here, so I read the HTML, and only read the pages' script.

- Both ends of the limits, limits narrowed under a pending proposal, an old limits form, distances that overflow, blank and missing cells, odd numbers, and markup, formulas and odd Unicode in names.
- A stranger, an account with no role and an operator on the shop's routes, other origins, redirects at sign-in, wrong passwords, and `ADMIN_NAME` set to a name that's taken. Someone who loses their role is still told that something has changed, but not what, for about half a minute.
- 40 races of two approvals and a rename, 40 of three requests for one name, and 1,000 of a refused form and a rename.
- 12 kills during approvals of 50 frames, a second server on the same data, data behind a link, a log that was cut short, damaged or missing, and renames in all three older forms of the data.
- 1,000 frames and 1,000 pending proposals of 50 frames, with 40 readers at once (1.6 s at worst), and a CSV of 100 MB that was read slowly.

## 2027-01-07, a second look, at 346b30d

Two small bugs, both in the form on a frame's own page. Neither gets a change past the second technician. The bug and the questions above are still open.

### Bug 1: a refused form loses a value that was typed

- **Input.** VF-2 has X, Y and Z, and a new frame G54. Ann opens G54's page, and types X -100000 and Z -300000. An admin takes Z off the machine. Ann sends the form with a wrong password, and then sends the form that comes back with the right one.
- **Right answer.** The form comes back with both values. NOTES.md says that after a wrong password "a proposal's form keeps its values". The form for several frames does keep Z in this case. Her second try should then get 400 for Z.
- **What it did.** The 403 page spoke only of the password, and had no Z and no -300000. Her second try saved a proposal of X alone, which Bo approved. She was never told that half of her change was dropped. With the right password the first time, Z is dropped from the form too, but the message names it.

### Bug 2: a form can move on to a new revision without saying that the frame changed

- **Input.** Ann sends G54's form with an X that's outside the limits, at the same moment as a change to G54's Y is approved. Four other callers are renaming another machine's frames, to keep the server busy.
- **Right answer.** Either 400 with the revision that she sent, or 409 that says the frame changed. By NOTES.md, a form whose frame changed while it was being typed comes back with 409.
- **What it did.** In 6 of 1,633 tries she got 400, with only "That value of X is outside the machine's travel limits", and the form's hidden revision had gone up by one (2282 to 2283). She corrected X and sent it, and it was saved on the new revision, with no 409 at any point. The page did show the new offsets, unmarked. A rename in place of the approval did the same in 12 of 3,429 tries. On a quiet server it was 0 of 2,186, so it will be rare.

### For the owner to decide

These follow README.md and NOTES.md, but could hurt someone. I tried each.

1. **"Largest move" can reassure wrongly.** A proposal moved one frame by 1 µm, and gave a new frame its first X, -700000. Its review began "Largest move: -1 µm", with no word there of the first value. Should that line also say that there are first values to check?
2. **A proposer who's an admin can lift the limit that would stop them.** Boss widened X from -762000 to -7620000, with no password, and proposed -3810000. Bo approved it from a page that doesn't show the limits, or that they had just changed. Only "Changes of limits" tells of it. Should the review page say so, or should widening take two people?
3. **A form that's refused after a rename doesn't say that it was a rename.** Ann typed a distance for G54, and an admin swapped its name with G55's. She got "G55 changed while you were writing. Check the new offsets, and send this again", though no offset had changed and she never chose G55. Her distance was still filled in, now for G55. The form on a frame's page does the same, with the new name only in its heading and above its offsets. Should both say "G54 is now called G55"?
4. **One slip loses a form of up to 300 values.** A reason that's one space or has a tab, as one pasted from a spreadsheet may, or a value written as -381000.0, gets an error page with no form. The message for the tab is "it must be one line of 1 to 500 characters". Pages are sent as `no-store`, so Back may not bring the values back, but I had no browser to try it. Should the form come back, as it does for a value outside the limits?
5. **Invisible characters count in reasons, and in the order of frames.** A reason of U+200B alone is accepted, and is blank in the review and the CSV. G53 with U+200B before it is listed last, after G57. Should these ignore invisible characters, as the test for a name that's taken does?

### What I tried

All of it was against the built program. Nothing else went wrong.

- The pages' real script, under Node with stand-ins for the DOM and EventSource, on all five kinds of live page. I followed it through an approval, new limits, a kill and restart, a frozen server, a lost role and a sign-out. Each page came up to date or showed its warning. It still hasn't been run in a browser.
- 450 approvals and 3,000 withdrawals of 50 frames, and then a restart, after which the machine's page, its history and its CSV were the same. Replaying the CSV gave the live table.
- A CSV of 84 MB during a shutdown, a loss of role and new approvals. One that's cut short ends in a reset, even over HTTP/1.0, and so doesn't look whole.
- A data file that can't grow. The change got 507, pages still worked, and nothing was lost.
- README.md's settings for a proxy, with other origins and hosts. A stranger's guesses at Bo's password, and 64 callers guessing at once, didn't hold up an approval.
- The same form or approval sent twice, repeated idempotency keys, a proposer who loses and regains their role, and 22 sessions on one account (the oldest are signed out, beyond 20).
- Over 200 accounts over five pages, odd account names, forged page cursors, and machine names that are awkward in a file's name.
