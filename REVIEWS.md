# Reviews

## 2027-01-08, after granting several at once

### Bug: granting from the board doesn't say which waiting requests it shuts out
- **Input.** Load the sample. Production asks for a driver arm of 520.780 mm (EX-1) and a driver blade of 300.850 mm (EX-2). Both are marked "Fits". A reviewer ticks just EX-2, presses "Grant selected", and confirms.
- **The right answer.** Before they confirm, they're told that this leaves no room for EX-1. NOTES.md says "A reviewer is told which waiting requests a grant would shut out", and makes no exception for the board. EX-2's own screen does say "Granting this would leave no room for EX-1."
- **What it did.** The confirmation shows a green "300 µm to spare", and doesn't mention EX-1. The board then says only "EX-2 was granted.", and EX-1, the older request, turns to "Doesn't fit". It can't be granted until EX-2 is closed. The warning only comes if both are ticked. No gap goes outside its limits.

### For the owner to decide
Each of these was seen, and may be what's wanted.
1. **One engineer can take an open exception out of a gap's sum.** With EX-2 above open, record WB-600 again with the same range, as "Centre to tip" in place of "Center to tip", and put the new record in both of the blade's chains. Nothing is refused. EX-1 can then be granted, and EX-2's pieces can still be recorded as used. "Driver blade to windshield edge" shows 35.770 mm at its narrowest, but those two batches make 35.420, against a limit of 35.500. The history shows the swap. The ticket accepted that for a part that has left its gaps, but didn't speak of one with an open exception. Should this be refused, or need a reviewer?
2. **One withdrawal can leave out every other tick.** This is the open question in NOTES.md. Tick 12 passenger arms of 480.410 to 480.520 mm, open the confirmation, and have the oldest withdrawn. Confirming says "Nothing was granted." and clears the ticks, though the other 11 still fit with the same margins. The ticket would have them granted.
3. **An admin can ask and grant alone,** by inviting two addresses of their own, as README.md says. Two accounts may also have the same name, and the histories show only names.

### What else was tried, with no bug found
- **The board, in Chromium, at desktop and phone size:** ticks across Back, a reload and a change of account; a double press; a half-typed use-by time, and one in the hour that the clocks skip; a withdrawal, a change of role and a restart under the confirmation.
- **Other screens:** two engineers editing one part or one chain, a part that's typed but not picked, sorting, odd part numbers, and pages out of range.
- **In scenes:** sizes and counts typed the German and French way, Cancel during a slow grant, and a grant or an entry that's sent again after a long outage.
- **The built server:** a stranger, a disabled account, repeated and withdrawn invitations, bad password links, blank-looking text, and the ends of sizes, counts and times. In 60 races for a pair that fails together, just one was granted each time.
- **Size:** with 31,500 exceptions, 1,000 of them open, 1,000 parts and 400 gaps, each query that was timed took under 0.1 s, and the board was the same after a restart. Confirming and granting 50 took 5 s for a part with 650 open exceptions in 200 chains of 50.
