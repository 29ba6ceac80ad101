# Reviews

## 2027-01-08, after granting several at once

### Bug: granting from the board doesn't say which waiting requests it shuts out
- **Input.** Load the sample. Production asks for a driver arm of 520.780 mm (EX-1) and a driver blade of 300.850 mm (EX-2). Both are marked "Fits". A reviewer ticks just EX-2, presses "Grant selected", and confirms.
- **The right answer.** Before they confirm, they're told that this leaves no room for EX-1. NOTES.md says "A reviewer is told which waiting requests a grant would shut out", and makes no exception for the board. EX-2's own screen does say "Granting this would leave no room for EX-1."
- **What it did.** The confirmation shows a green "300 µm to spare", and doesn't mention EX-1. The board then says only "EX-2 was granted.", and EX-1, the older request, turns to "Doesn't fit". It can't be granted until EX-2 is closed. The warning only comes if both are ticked. No gap goes outside its limits.

### For the owner to decide
Each of these was seen, and may be what's wanted.
1. **One engineer can take an open exception out of a gap's sum.** With EX-2 above open, record WB-600 again with the same range, as "Centre to tip" in place of "Center to tip", and put the new record in both of the blade's chains. Nothing is refused. EX-1 can then be granted, and EX-2's pieces can still be recorded as used. "Driver blade to windshield edge" shows 35.770 mm at its narrowest, but those two batches make 35.420, against a limit of 35.500. The history shows the swap. The ticket accepted that for a part that has left its gaps, but didn't speak of one with an open exception. Should this be refused, or need a reviewer?
2. **One withdrawal can leave out every other tick.** This is the open question in NOTES.md. Tick 12 passenger arms of 480.410 to 480.520 mm, open the confirmation, and have the oldest withdrawn. Confirming says "Nothing was granted." and clears the ticks, though the other 11 still fit with the same margins. The ticket would have them granted.
3. **An admin can ask and grant alone,** by inviting two addresses of their own, as README.md says. Two accounts may also have the same name, and the histories show only names.

### What else was tried, with no bug found
- **The board, in Chromium, at desktop and phone size:** ticks across Back, a reload and a change of account; a double press; a half-typed use-by time, and one in the hour that the clocks skip; a withdrawal, a change of role and a restart under the confirmation.
- **Other screens:** two engineers editing one part or one chain, a part that's typed but not picked, sorting, odd part numbers, and pages out of range.
- **In scenes:** sizes and counts typed the German and French way, Cancel during a slow grant, and a grant or an entry that's sent again after a long outage.
- **The built server:** a stranger, a disabled account, repeated and withdrawn invitations, bad password links, blank-looking text, and the ends of sizes, counts and times. In 60 races for a pair that fails together, just one was granted each time.
- **Size:** with 31,500 exceptions, 1,000 of them open, 1,000 parts and 400 gaps, each query that was timed took under 0.1 s, and the board was the same after a restart. Confirming and granting 50 took 5 s for a part with 650 open exceptions in 200 chains of 50.

## 2027-01-08, a second look, at hosting, old data and the forms

### Bug: with SMTP=log, nobody can be invited to a hosted server
- **Input.** Start the built server as "Putting it online" in README.md says for a local network with no mail relay: `HOSTS=nas.lan STET_BEHIND_PROXY=none SMTP=log`, with ADMIN_EMAIL and ADMIN_PASSWORD. The admin invites someone. (HOST was left on the loopback address.)
- **The right answer.** The invitation is printed. That section says "Without these nobody can be invited, unless SMTP=log, which prints each mail instead."
- **What it did.** It refused with "This site can't send email yet.", and printed no link. It's the same with SITE_URL and MAIL_FROM set, and with STET_BEHIND_PROXY=https. An admin can't stand in for the other roles, so that site can't be used at all. The log says that SMTP=log is only for development, so it may be README.md that's wrong.

### Bug: the history can show a swapped part as a change of nothing
- **Input.** Load the sample. Production asks for a driver arm of 520.780 mm (EX-1) and a driver blade of 300.850 mm (EX-2), and EX-2 is granted. An engineer adds a part with the number "WB-600 Driver", the name "blade" and "Center to tip", of 299.500 to 300.500 mm. In both of the blade's chains, they put it in the old record's place, with the same sign.
- **The right answer.** Each gap's entry shows its chain before and after, since it now has another part. NOTES.md says that the history lists "each changed value before and after".
- **What it did.** Both entries say "Changed by eva", and their Values are empty. The new part's addition is listed, but nothing shows that it replaced the old one. EX-2 stops counting, and EX-1 can be granted beside it. This is the last review's first question, but without the history to show the swap. It takes two records whose number and name read the same when joined, as "WA-230", "LH arm" and "WA-230 LH", "arm" also do. The part picker shows those as two identical lines.

### For the owner to decide
Each of these was seen, and may be what's wanted.
1. **An earlier drawing goes by its part's new number.** In one edit, renumber the sample's bushing from BU-550 to BU-551, and narrow it to 12.050 mm at most. The reviewer is asked whether all pieces of "Pivot bushing (BU-551 · Bore), made to 12.030 to 12.060 mm" have left the line. Those were made as BU-550, which only the history says, so a search of the line for them could find none.
2. **An entry of pieces can count twice if the person answers wrongly.** Record 8 as used, lose the reply, and reload. Even once it's connected, the page says "This may already have been saved", and asks. After "It wasn't saved" and another press, 16 are used. NOTES.md says that a retry counts once, but the first entry is listed just below the question.
3. **The board gives a waiting request's miss against the old drawing, with no sign of that.** Ask for a thrust washer of 0.830 mm, and then narrow its drawing to 0.790 at most. The board still says "10 µm over", where it's now 40. Only the request's own screen says that the drawing has changed. Its verdict is right.
4. **An admin isn't told that an invitation bounced.** If the relay refuses the address, inviting still succeeds, and only the server's log says so.
5. **A batch in a right-to-left script moves the count on the board.** With the batch "אצווה 7" and 250 pieces left, the 250 is drawn first, and the batch comes between it and "pieces left".

### What else was tried, with no bug found
- **Old data:** the first release and the last one before the history were built, filled and upgraded. The worst cases were the same, and every exception's screen opened. Each old release then refused the newer data, and left it usable.
- **The store:** seven kills while six callers recorded pieces lost none that had been answered. A second server on the same folder, a flipped bit and a missing or older journal were refused. A journal that was cut short after a kill was refused, or opened with a warning in the log. A linked folder worked.
- **Forms, in Chromium:** dragging, removing and re-signing links across reloads; a gap's draft after someone else's change; a request's draft opened for another part; Back under a confirmation; leaving or signing out during a slow entry; a session that ends under a form; two accounts on one device; and use-by times in other zones and in the year 9999.
- **Plain http under another name:** one draft in two tabs, eleven tabs at once, and a page whose script doesn't load.
- **People and mail:** two admins demoting each other in 40 races, a changed ADMIN_EMAIL, an address that's taken or has a line break, and a slow or refusing relay among good addresses.
- **Size:** a grant for a part in 4,000 gaps took 0.3 s. With 100,000 requests waiting, the board's query took 0.7 s, and its answer was 26 MB.
- **Not tried:** `stet deploy docker` and out/backup, since this copy of Stet lacks the tool that makes them.
