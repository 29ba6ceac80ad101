# Notes

## Open questions
- **Does a request that's still waiting count as "open"?** Here it doesn't. An exception is open from when it's granted until it's closed. A reviewer is told which waiting requests a grant would shut out.
- **May an engineer record a gap that already fails?** Here they may not. A new gap, or a change to a drawing, is refused if any worst case would then be outside its limits. If the drawings would fit by themselves, the refusal names the open exceptions in the gap's chain, so that a reviewer can close them first.
- **May an admin stand in for the others?** Here they may not. An admin gives out roles, and doesn't change drawings, ask or decide.
- **Do pieces made to an earlier drawing still count?** Here they don't. Narrowing a drawing frees its room at once, so two exceptions that clashed can then both be granted, while older pieces may still be on the line. Instead, the old range could count until a reviewer closes it.
- **May one engineer loosen or delete a gap by themselves?** Here they may, and no record keeps the old gap, apart from the figures in past decisions. A request that didn't fit can then be granted. Instead, such a change could need a reviewer, or be kept in a history.
- **Is an account always a different person?** Here it's taken to be. An admin can invite two addresses of their own, under any names, and ask with one and grant with the other. The history shows only names. Instead, a new reviewer could need a second admin.
- **What if a part is renumbered while someone is writing a request for it?** Here the request follows the record, and the form shows the new number with no warning. That suits a corrected typo, but not a record that's reused for another part. Instead, the request could be stopped once.
- **Should one account's requests be limited?** Here they aren't, and the board lists every one that's waiting, so a flood has to be refused one by one.

## Who may see and do what
Nobody joins without an admin's invitation, and each person has one role. Everyone who is signed in sees every part, gap and exception. A visitor sees none of them, and only admins see email addresses.

| Role | May |
|-|-|
| Production | Request an exception, and withdraw their own request while it waits |
| Engineer | Record, change and delete parts and gaps |
| Quality reviewer | Grant or refuse a request, and close an open exception |
| Admin | Invite people, give them roles and disable them |

## Rules that must always hold
1. Sizes are whole micrometers, and a worst case is their exact sum. Nothing is rounded.
2. A gap's worst case covers every way of building it from parts that are within their drawings or under an open exception, and is no wider than that.
3. Every gap's worst case is within its limits. So two exceptions that are safe alone but fail together are never both open, even if two reviewers act at the same moment.
4. Only an engineer changes a part or a gap.
5. Only production staff request an exception, and only in their own name.
6. Only a quality reviewer grants, refuses or closes one, in their own name. Nobody grants or refuses their own request, even after a change of role.
7. A request is granted, refused or withdrawn once, and only a granted one is closed. Nothing is reopened.
8. What was asked and what was decided are never changed or deleted.
9. A part isn't deleted while a gap or an exception refers to it. Once it has an exception on record, its number and what's measured can't change.
10. Nobody grants or refuses a request on figures that have changed since they saw them, and a decision keeps the figures that were true when it was made.
11. A request shows every gap that its part is in. It's shown as fitting just when granting it would keep rule 3.

## Other rules
- Sizes are typed in millimeters, with up to three decimals. A fourth is refused. No size or limit is beyond 10,000 mm.
- A worst case that lands exactly on a limit is within it.
- An exception never makes a gap better, since parts that are within their drawing are still in use beside it.
- Two exceptions for the same part don't add up, since one piece can't come from both batches. The one that's further out counts.
- A request is refused if its size is within the drawing, or if the same batch at the same size is already waiting or open. One that doesn't fit is taken, since it may fit later.
- A part with two sizes that matter is recorded once for each, under one part number.
- Part numbers, what's measured, gaps' names and batches are the same if they differ only in capitals, in the kind or number of spaces between words, in the kind of dash, or by characters that don't show.
- A part that's in a chain twice counts as two separate pieces. A chain has up to 50 parts, and a gap needn't have an upper limit.
- An exception for a part that's in no gap can be granted. The reviewer is warned that nothing was checked.
- A refusal needs a reason. An open exception doesn't expire.
- A part or a gap shows who last changed it, and its earlier versions aren't kept. A request keeps the drawing that it was made against.
- A gap or a request that's half written stays on that device, for that account, until it's saved or canceled.
