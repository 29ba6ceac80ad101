# Notes

## Open questions
- **Should a confirmation warn of shutting out a ticked request that's left out for another reason?** A reviewer's own request can be ticked, and may lose its room to the other ticks. Its row says only that another reviewer has to decide it, since the ticket has the warning name just unticked requests.

## Who may see and do what
Nobody joins without an admin's invitation, and each person has one role. Everyone who is signed in sees every part, gap and exception, and the history. A visitor sees none of them, and only admins see email addresses. An admin doesn't stand in for the other roles.

| Role | May |
|-|-|
| Production | Request an exception, withdraw their own request while it waits, record pieces under any open exception, and void their own entries |
| Engineer | Record, change and delete parts and gaps |
| Quality reviewer | Grant or refuse a request, grant several at once, move a use-by time, void any entry of pieces, and close an open exception or earlier drawing |
| Admin | Invite people, give them roles and disable them |

## Rules that must always hold
1. Sizes are whole micrometers, and a worst case is their exact sum. Nothing is rounded.
2. A gap's worst case covers every way of building it from parts that are within their drawings or an open earlier drawing, or under an open exception, and is no wider than that.
3. Every gap's worst case is within its limits. So two exceptions that are safe alone but fail together are never both open, even if two reviewers act at the same moment.
4. Only an engineer changes a part or a gap.
5. Only production staff request an exception, and only in their own name.
6. Only a quality reviewer grants, refuses or closes one, in their own name. Nobody grants or refuses their own request, even after a change of role.
7. A request is granted, refused or withdrawn once, and only a granted one is closed. Nothing is reopened.
8. What was asked and what was decided are never changed or deleted.
9. A part isn't deleted while a gap, an exception or an open earlier drawing refers to it. Once it has an exception on record, its number and what's measured can't change.
10. Nobody grants or refuses a request on figures that have changed since they saw them, and a decision keeps the figures that were true when it was made.
11. A request shows every gap that its part is in. It's shown as fitting just when granting it would keep rule 3.
12. No part or gap is added, changed or deleted without a true entry in the history: who, when, and the drawing before and after. Nothing else makes an entry, and none is ever changed or deleted.
13. When a change to a part that has ever been in a gap leaves out any size that its drawing allowed, the old range stays open as an earlier drawing. Only a quality reviewer closes one, once and in their own name, and nothing else ends it.
14. A new request is for at most 1,000,000 pieces. A grant is for from 1 piece up to the number asked for, and any use-by time is in the future when it's set.
15. The pieces used and scrapped under an exception never exceed those granted, even when people act at the same moment, and none is recorded as used from its use-by time on.
16. Only production staff record pieces. An entry is voided at most once, with a reason, by a reviewer or by its author if still in production. Only a reviewer other than the requester sets or moves a use-by time, with a reason, and nobody removes one. All of these need an open exception.
17. Every entry of pieces, voiding and move stays on record, unchanged, in the name of whoever made it.
18. A used-up or overdue exception counts in every worst case until a reviewer closes it. Counts and times change no worst case, and put nobody's figures out of date.
19. A close is saved only if the number of pieces left is the one that the reviewer saw, and it keeps that number. If any are left, it has a note.
20. When several requests are granted at once, one that wasn't ticked is never granted with them. Each grant is on record like any other, in the reviewer's name, with its note, pieces and use-by time.
21. An open exception counts in every gap that it has counted in, until a reviewer closes it. So while a part has one, even a used-up or overdue one, no chain may have that part fewer times with either sign, and no gap that has it may be deleted.
22. When a confirmation opens, it names every waiting request that its grants would shut out. A ticked one is in its list, and an unticked one in its warning.
23. Every change in the history shows what changed. So a chain is listed before and after whenever a link goes to another record, however alike the two read.

## Other rules
- Sizes are typed in millimeters, with up to three decimals. A fourth is refused. No size or limit is beyond 10,000 mm.
- A worst case that lands exactly on a limit is within it.
- An exception is open from when it's granted until it's closed, so a waiting request isn't open. A reviewer is told which waiting requests a grant would shut out.
- A new gap, or a change to a drawing, is refused if any worst case would then be outside its limits. If closing the open exceptions and earlier drawings in the gap's chain would mend it, the refusal names them all. It never names the earlier drawing that the refused change would have opened.
- A change that would break rule 21 is refused for that, even if it would also break a limit, and the refusal names each open exception that it would drop. Waiting requests and earlier drawings don't hold a part in a chain.
- An exception never makes a gap better, since parts that are within their drawing are still in use beside it.
- An open earlier drawing counts wherever an open exception does. "As drawn", and whether a size needs an exception, go by today's drawings alone.
- An earlier drawing goes by the number, name and what's measured that its part had just before the change that opened it. Its lists, and the question on closing it, also give today's if they differ.
- A decision keeps the earlier drawings that its figures counted, and still names one after it's closed or its part is deleted.
- A part that has never been in a gap gets no earlier drawing. That goes by today's gaps and the history, so a part that left its last gap before there was a history counts as never in one. An earlier drawing that's open stays open if its part leaves every gap, or if the drawing is put back.
- Two exceptions for the same part don't add up, since one piece can't come from both batches. The one that's further out counts.
- A request is refused if its size is within the drawing, or if the same batch at the same size is already waiting, or is open with pieces left. A later voiding leaves the new request as it is. One that doesn't fit is taken, since it may fit later. An account's requests aren't limited.
- A request follows a part that's renumbered while its form is open.
- A part with two sizes that matter is recorded once for each, under one part number.
- Part numbers, what's measured, gaps' names and batches are the same if they differ only in capitals, in the kind or number of spaces between words, in the kind of dash, or by characters that don't show.
- A part that's in a chain twice counts as two separate pieces. A chain has up to 50 parts, and a gap needn't have an upper limit.
- An exception for a part that's in no gap can be granted. The reviewer is warned that nothing was checked.
- A refusal needs a reason.
- A reviewer can tick from 1 to 50 waiting requests that are marked "Fits", and grant them at once, each in full, with one note and one use-by time. A time that isn't in the future grants none of them.
- Ticked requests take their turns oldest first. Each one's margin in the confirmation, and the figures that its grant keeps, count the older ones that are granted with it.
- A ticked request is left out, as it was, if at its turn it's no longer waiting, is the reviewer's own, doesn't fit, is in no gap, or has figures that have changed, even for the better. It can be ticked again. The rest are still granted. The confirmation warns of those that it can foresee, and the board names each with its reason.
- The confirmation names, oldest first, each unticked request that fits now, and wouldn't after all the grants that it foresees. That's only a warning, and stops no grant.
- The confirmation shows the requests and its warning as they were when it opened. Cancelling keeps the ticks, and confirming clears them. A request that's no longer marked "Fits" loses its tick, and one that arrives has none.
- The pieces left are those granted, less those used and scrapped in entries that aren't voided. An entry is for at least 1, and one for more than are left is refused with that number, even if it's also too late.
- An open exception with none left is used up. One with pieces left is overdue from its use-by time on, by the server's clock, and its pieces can still be scrapped. Voiding an entry can turn a used-up one into an overdue one.
- A use-by time is typed and shown in each person's own time zone. A move may bring it earlier. If two reviewers move it, the later move stands, and the history has both.
- A reviewer who asked for an exception may still void its entries and close it.
- The board lists the used-up exceptions first, then the overdue, then the rest, each in the order that they were asked for.
- A waiting request that doesn't fit says so if it would with every used-up exception closed. Only then does its screen name them, and just those in the gaps that fail.
- An entry that's sent again after a lost reply counts once, whether the page or the person retries it. One that's typed afresh is a new entry, even with the same count.
- An exception that was granted before pieces were counted has all that was asked for, and no use-by time until one is set. One that was closed by then shows no counts. A request from then may be for over 1,000,000 pieces, and can still be granted in full.
- A part or a gap shows who last changed it. A request keeps the drawing that it was made against.
- One engineer may change or delete a part or a gap alone. The history lists that newest first, with each changed value before and after, or the whole drawing for an addition or a deletion. It began empty, so a drawing that's older has no entry for its addition.
- Where a part is named in one line, as in the picker and the history, no two records read the same. A number of several words is put in quotes, as in “WB-600 Driver” blade · Center to tip, and so is any other value that could be taken for part of the name.
- In the history, a chain names its parts as they were called then. If an older entry has the same words for two records, they're marked "(record 1)" and "(record 2)". Renaming a part makes no entry for its gaps.
- A save that changes nothing leaves no entry. Taking a part out of a chain and putting it back in the same place is no change, but putting the chain in another order is one.
- The history can be searched by what a part or a gap was called, before or after a change, and by who made it.
- A gap, a request or an entry of pieces that's half written stays on that device, for that account, until it's saved or discarded.
