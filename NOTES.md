# Notes

## Rules that must always hold

**People**

1. Nobody joins without an admin's invitation. Everyone who is signed in sees every part, gap and exception, and the history. A visitor sees none of them, and only admins see email addresses.
2. Each person has one role, and does only what this table gives it, in their own name. An admin doesn't stand in for the other roles. A request stays its asker's after a change of role, so they alone may withdraw it, and they never decide it.

   | Role | May |
   |-|-|
   | Production | Request an exception, record pieces under any open one, and void their own entries of pieces |
   | Engineer | Record, change and delete parts and gaps |
   | Quality reviewer | Grant or refuse someone else's request, and set or move its use-by time. Void any entry of pieces, and close any exception or earlier drawing |
   | Admin | Invite people, give them roles and disable them |

**Worst cases**

3. Sizes are whole micrometers, and a worst case is their exact sum. It covers every way of building the gap from today's drawings, open earlier drawings and open exceptions, and is no wider than that.
4. Every gap's worst case is within its limits, or exactly on one. So two exceptions that fail together are never both open, even if two reviewers act at the same moment.
5. An exception is open from its grant until a reviewer closes it, even if it's used up or overdue, and all that time it counts in every gap that it has counted in. So none of those gaps may be deleted, or have its part fewer times with either sign. Counts and times change no worst case, and put nobody's figures out of date.
6. When a change to a part that has ever been in a gap leaves out a size that its drawing allowed, the old range stays open as an earlier drawing. A reviewer closes it once, and nothing else ends it.

**Requests**

7. A request is granted, refused or withdrawn once, and only a granted one is closed. What was asked and what was decided are never changed or deleted.
8. A request shows every gap that its part is in, and is shown as fitting just when granting it would keep rule 4.
9. Before a reviewer grants, they're told of each waiting request that would lose its room. A confirmation has a ticked one in its list, and an unticked one in its warning.
10. Nobody grants or refuses on figures that have changed since they saw them, and a decision keeps the figures that were true when it was made.
11. Granting several at once grants only those that were ticked, and each grant is on record like any other.

**Pieces**

12. A new request is for at most 1,000,000 pieces, and a grant is for from 1 up to the number asked for. The pieces used and scrapped never exceed those granted, even when people act at the same moment.
13. A use-by time is in the future when it's set, and can be moved but not removed. No piece is recorded as used from that time on.
14. Pieces are recorded, entries are voided and use-by times are moved only under an open exception. An entry is voided at most once, and a voiding or a move needs a reason. Each of them stays on record, unchanged.
15. A close is saved only if the number of pieces left is the one that the reviewer saw, and it keeps that number. If any are left, it has a note.

**Parts and the history**

16. A part isn't deleted while a gap, an exception or an open earlier drawing refers to it. Once it has an exception on record, its number and what's measured can't change.
17. Each addition, change or deletion of a part or a gap is in the history for good, unchanged, with who, when, and the drawing before and after. Nothing else is.
18. The history shows what each change changed. So it lists a chain before and after whenever a link goes to another record, however alike the two read.

## Other rules

**Parts and gaps**
- Sizes are typed in millimeters, with up to three decimals. A fourth is refused. No size or limit is beyond 10,000 mm.
- A chain has from 1 to 50 parts, and one that's in it twice counts as two separate pieces. A gap needn't have an upper limit.
- A part with two sizes that matter is recorded once for each, under one part number.
- Part numbers, what's measured, gaps' names and batches are the same if they differ only in capitals, in the kind or number of spaces between words, in the kind of dash, or by characters that don't show.
- Where a part is named in one line, no two records read the same. A number of several words is put in quotes, as in “WB-600 Driver” blade · Center to tip, and so is any other value that could be taken for part of the name.
- A change that breaks rule 4 is refused, and if closing the open exceptions and earlier drawings in the gap's chain would mend it, the refusal names them all. It never names the earlier drawing that the change itself would have opened.
- A change that breaks rule 5 is refused for that, even if it would also break a limit, and the refusal names each open exception that it would drop.

**Earlier drawings**
- "As drawn", and whether a size needs an exception, go by today's drawings alone.
- A part that has never been in a gap gets no earlier drawing. That goes by today's gaps and the history, so one that left its last gap before there was a history counts as never in one.
- An earlier drawing goes by the number, name and what's measured that its part had just before the change. Its lists, and the question on closing it, also give today's if they differ.
- A decision still names the earlier drawings that it counted after they're closed, or their parts are deleted.

**Requests**
- A request is refused if its size is within the drawing, or if the same batch at the same size is waiting, or is open with pieces left. One that doesn't fit is taken, since it may fit later.
- A request follows a part that's renumbered while its form is open, and keeps the drawing that it was made against.
- An exception never makes a gap better, since pieces within the drawing are still in use beside it. Two for the same part don't add up, since one piece can't come from both batches, so the one that's further out counts.
- A request for a part that's in no gap can be granted on its own screen, which warns that nothing was checked.
- A refusal needs a reason.
- A waiting request that doesn't fit says so if it would with every used-up exception closed. Only then does its screen name them, and just those in the gaps that fail.

**Granting several at once**
- A reviewer ticks from 1 to 50 requests that are marked "Fits", and grants each in full, with one note and one use-by time. A time that isn't in the future grants none. A request arrives unticked, and loses its tick when it no longer fits. Cancelling keeps the ticks, and confirming clears them.
- The ticked requests take turns, oldest first, and each one's figures count the older ones that are granted with it. One is left out, as it was, if at its turn it's no longer waiting, is the reviewer's own, doesn't fit, is in no gap, or has figures that have changed, even for the better. The rest are still granted, and the board gives each reason.
- The confirmation stays as it was when it opened. Its list says which ticked requests will be left out, as far as it can foresee. Its warning names, oldest first, the unticked ones that fit now and wouldn't after all of its grants, but stops no grant.

**Pieces**
- The pieces left are those granted, less those used and scrapped in entries that aren't voided. An entry is for at least 1, and one for more than are left is refused with that number, even if it's also too late.
- An open exception with none left is used up. One with pieces left is overdue from its use-by time on, by the server's clock, and its pieces can still be scrapped. The board lists the used-up ones first, then the overdue, then the rest, each in the order that they were asked for.
- A use-by time is typed and shown in each person's own time zone. A move may bring it earlier, and the latest move stands.
- An entry that's sent again after a lost reply counts once, unless the person reloads and wrongly answers "It wasn't saved". It then counts twice, and either can be voided. One that's typed afresh is a new entry, even with the same count.
- An exception that was granted before pieces were counted has all that was asked for, and no use-by time until one is set. One that was closed by then shows no counts. A request from then may be for over 1,000,000 pieces, and can still be granted in full.

**The history**
- It lists the newest change first, with each changed value before and after, or the whole drawing for an addition or a deletion. It began empty, so a drawing that's older has no line for its addition. A part or a gap also shows who last changed it.
- A chain there names its parts as they were called then, and renaming a part adds nothing for its gaps. If an older line has the same words for two records, they're marked "(record 1)" and "(record 2)".
- A save that changes nothing adds nothing. Taking a part out of a chain and putting it back in the same place is no change, but putting the chain in another order is one.
- It can be searched by what a part or a gap was called, before or after a change, and by who made the change.

**Drafts**
- A gap, a request or an entry of pieces that's half written stays on that device, for that account, until it's saved or discarded.
