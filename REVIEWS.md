# Reviews

## 2027-01-07, at 71f2d9a

One small bug. I found no way to approve a stale proposal or one's own, to pass a travel limit, or to lose an approved change.

### Bug: a blank character gets past the rules for names

- **Input.** VF-2 has G54, G55 and G56. An admin renames G55 to "G54" followed by U+2800, the blank Braille pattern (`name=G54%E2%A0%80`), and renames G56 to U+2800 alone.
- **Right answer.** 409, and then 400. NOTES.md says that names are unique whatever their invisible characters, and need a character that can be seen. U+200B and U+3164 after "G54" both get 409, and an account's name with U+2800 is refused as invisible.
- **What it did.** Both got 303. The table then has two rows that read G54, and one whose link is blank. Adding a frame or a machine accepts such names too. It takes a pasted character, so it's unlikely to happen by accident.

### For the owner to decide

These follow README.md and NOTES.md, but could hurt someone. I tried each.

1. **One admin can change which offsets a name stands for.** G54 had X -100000 and G55 had X -500000. Three renames (G54 to "t", G55 to G54, "t" to G55) left the table showing G54 at X -500000. That took no second person and no password, and no page tells who renamed a frame, or when. The history and the CSV still gave -100000 as G54's latest value. Should a rename be on record, as limits are? Should it take two people if the frame has values, or if the name was another frame's?
2. **The CSV can't tell apart two frames that have had the same name.** After that swap and one more approval, its G54 rows go to -100000 and then from -500000, with no change in between. Renaming G54 to "old" and adding a new G54 gives two rows for "G54, revision 1, X". The history's page has the same gap, though its links lead to the present names. Should both give a frame's present name or id too?
3. **Whoever has an admin's open session can change offsets alone.** They make two accounts, give both a role with no password, propose with one and approve with the other. No page tells who gave a role. An account's name may also look like another's: "аnn" with a Cyrillic а is accepted beside "ann", as is a frame "G５４" with wide digits beside G54. Should giving a role take the admin's password?
4. **Rejecting takes no password.** Anyone at Bo's open session can reject any proposal for good, and its page says "Rejected by bo". README.md's warning about shared computers is only for admins.

### What I tried

All of it was over HTTP against the built program. There's no browser here, so I read the HTML, and only read the pages' script.

- Both ends of the limits, limits narrowed under a pending proposal, an old limits form, distances that overflow, blank and missing cells, odd numbers, and markup, formulas and odd Unicode in names.
- A stranger, an account with no role and an operator on the shop's routes, other origins, redirects at sign-in, wrong passwords, and `ADMIN_NAME` set to a name that's taken. Someone who loses their role is still told that something has changed, but not what, for about half a minute.
- 40 races of two approvals and a rename, 40 of three requests for one name, and 1,000 of a refused form and a rename.
- 12 kills during approvals of 50 frames, a second server on the same data, data behind a link, a log that was cut short, damaged or missing, and renames in all three older forms of the data.
- 1,000 frames and 1,000 pending proposals of 50 frames, with 40 readers at once (1.6 s at worst), and a CSV of 100 MB that was read slowly.
