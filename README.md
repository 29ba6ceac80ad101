# Wiper Drawing Deviations

A factory's review board for slightly off-size wiper parts. Engineers record each part's allowed sizes, and the chains of sizes that make a gap. Production asks for an exception with a measured size. The board shows each affected gap's worst case, with every open exception counted, and a quality reviewer grants it, refuses it or later closes it. A grant is for a number of pieces, and may have a use-by time. A reviewer can also tick up to 50 requests that fit on the board, and grant them at once. Production counts them down as they're used or scrapped, and the board marks an exception that's used up or overdue. When a drawing is narrowed, its old range counts too, as an earlier drawing, until a reviewer closes it. Every change to a part or a gap is kept in a history. [NOTES.md](NOTES.md) has the rules.

## Starting it

    ADMIN_EMAIL=you@example.com ADMIN_PASSWORD=a-long-password stet run --watch

Sign in at http://127.0.0.1:8081, and under People invite an engineer, someone in production and a quality reviewer. `stet run` prints their invitations. The engineer can load a sample wiper system under Parts. To see two exceptions clash in it, ask for a driver arm of 520.780 mm and a driver blade of 300.850 mm.

An account is taken to be one person, and that rests on the admins. One who invited two addresses of their own could ask with one and grant with the other. Any admin can demote or disable another.

A part that has left its gaps can still be deleted or renumbered. So an engineer who does that, and records it afresh with a narrower range, opens no earlier drawing, and frees its room with no reviewer. The history shows each of those steps.

`stet run --watch` and the tests need Node 22.15 or later, and the tests also use Chromium and Python 3.

    stet prove --thorough
    stet test --thorough --scripts

## What's proved, and what's only tested

**Proved for every change that the server can make.**
- If every gap holds before a change, every gap holds after it. A gap holds if its parts exist, and no mix of pieces from today's drawings, open earlier drawings and open exceptions can put it outside its limits. So two exceptions that fail together are never both open.
- If a part is in a gap or has ever been in one, every size that its drawing allowed before a change still counts after it, unless the part has left its gaps and the change deletes it.
- The pieces used and scrapped under an exception, summed over its entries that aren't voided, never exceed those granted. None is recorded as used from its use-by time on.
- An exception counts in every gap that has its part until a reviewer closes it, whatever its counts and times. While it's open, none of those gaps is deleted, or has that part fewer times with either sign.
- A new request is for at most 1,000,000 pieces. A grant is for from 1 up to the number asked for, and any use-by time is then in the future.
- Only production staff record pieces, in their own name, under an open exception. An entry is never deleted, and never changes but to be voided: once, while the exception is open, by a reviewer or its author in production, in their own name.
- Only a reviewer other than the requester moves a use-by time, in their own name, to a future one, while the exception is open. No move is changed or deleted.
- A close keeps the number of pieces that were left, and has a note if there were any.
- An earlier drawing is the one that a change replaced. Only a reviewer closes it, once and in their own name, and nothing else changes or removes it. Its part isn't deleted while it's open.
- Only an engineer changes a part or a gap.
- Each addition, change or deletion of a part or a gap adds an entry to the history. Each new entry is for a real change, and has who made it, when, and the whole drawing before and after. No entry is changed or deleted. The wording of a part's name in a chain is only tested.
- A part that has an exception isn't deleted, and keeps its number and what's measured, apart from such things as capitals and spacing.
- Only production staff ask for an exception, in their own name, and only whoever asked withdraws it.
- Only a reviewer grants, refuses or closes one, in their own name, and they never grant or refuse their own request.
- A request is decided at most once, only an open exception is closed, and nothing is reopened.
- A decision is saved with the figures that were true at that moment. Of several at once, each counts the older ones that are granted with it. No request or decision is changed or deleted.

**Proved about the figures that the server sends.**
- On a gap's screen, its worst case is exact to the micrometer, and counts just the exceptions and earlier drawings that are open. No wiper that may be built is worse, and there's one at each end. The same goes for a list of gaps, though finding the gaps to list is only tested.
- An exception's screen gets every gap that its part is in, once, and no other. Each has its true limits, its exact worst cases as drawn, without the exception and with it, which other exceptions and earlier drawings are open in its chain, and whether the exception would fit with none of those. Naming the earlier drawings is only tested.
- Those figures show a fit just when each of those gaps would hold.
- The preview beside a request that's being typed has the true figures of just its part's gaps too.
- An exception's screen gets the number of pieces that were granted, and the true sums of those used and scrapped. While it's open, it gets the latest use-by time too.
- A request on the board is marked as not fitting just when one of its gaps would fail.
- A confirmation's warning has just the unticked waiting requests that fit now, and wouldn't after every grant that it lists. Their order is only tested.

**Proved about what people can do today.** A new kind of change would need claims of its own.
- A grant or a refusal on a request's own screen is only saved if the drawing and the figures that the reviewer's page sends back are still true.
- If a reviewer has the current figures for someone else's waiting request, they can refuse it, and can grant it just when those show a fit and the pieces and the time are allowed. The grant has the pieces and the time that they gave.
- Granting several at once changes only the requests that the page sends as ticked. It saves nothing if there are more than 50, or if the use-by time isn't in the future.
- Its answer tells the truth about each ticked request. One that it calls granted is open for all its pieces, in the reviewer's name, with the note and the time. One that it leaves out is unchanged.
- A ticked request isn't granted if its fingerprint has changed since the confirmation. That's a hash of its drawing and its figures. That it changes whenever they do is only tested.
- A ticked request is judged fit to grant just when, at its turn, it's someone else's, is waiting, is in a gap, fits, and has the same fingerprint. That just those are then granted is only tested.
- The check for a repeat refuses a request just when another for the same part, size and batch is waiting, or is open with pieces left. That every new request goes through this check is only tested.
- A reviewer can close an open exception just when they send the number that's left, with a note if that isn't 0. They can close any open earlier drawing, which leaves the others alone.
- Recording pieces, voiding an entry and moving a use-by time are accepted whenever the rules above allow them. None of them changes a worst case, or puts a reviewer's figures out of date.
- A new part, gap, request or entry of pieces is saved as it was sent, and a move's time becomes the use-by time.

**Where the proofs stop.** They go by the gaps as they're recorded. An engineer can loosen a gap's limits, add to its chain, or record a new gap without a part that belongs in it. They can also take out a part that has only an earlier drawing open, which then no longer counts there. Which spellings of a part or a batch count as the same is only tested.

The proofs say nothing of a call that panics, which saves nothing. They take on trust that the store keeps its rows and indexes, that it makes one change at a time, and that the server knows who is calling. They don't cover the page, or rows that an earlier release saved.

**Checked at run time.** The store checks the first list's rules again on every change, apart from two: that sizes still count, and that an open exception's part stays in its gaps. It checks each exception's kept totals against its entries. It also checks that only an admin sets someone else's name, which isn't proved. A release won't start on saved rows in which a gap fails, the part of an exception or an open earlier drawing is missing, an exception's totals are wrong or exceed its grant, or two sizes or two gaps have names that look the same.

**Only tested.** The first six are compared with a plain model that builds every wiper. Drawn runs mix every kind of change to parts, gaps, exceptions, pieces and earlier drawings with stale screens, changes of role, passing hours and restarts.
- That a valid part, gap, request or withdrawal is accepted, that an edit saves what was typed, and that a refusal gives the right reason and names the right exceptions.
- The room that's left for a part, a chain's sum line by line, how much a gap has to spare, the board's "In no gap", that every waiting request is on the board, and that every gap is listed, tightest first. Finding the requests that a grant would shut out is proved, but passing them to its own screen is only tested.
- That a change opens just one earlier drawing, and none if it leaves out no size or its part has never been in a gap. The lists of earlier drawings, what each is called, and reading the history, with each change in it once.
- Which exceptions are marked as used up or overdue, the board's counts, whether a request would fit with the used-up ones closed and which it names, the list of entries, and an exception's history.
- Which requests a confirmation lists, in what order and with what margins, and the reason that one is left out.
- That people who act at the same moment are answered as if they'd taken turns. Reviewers, an engineer and production also race on the built server's real threads.
- That a visitor sees nothing, and only admins see email addresses. The compiler keeps all but the code for accounts from looking an address up. No table is private, since everyone who is signed in may read every row.
- That no call gets a server error. The search for one doesn't get as far as loading the sample, withdrawing an invitation or setting a password.
- That a long queue of requests doesn't multiply a screen's time, that no screen needs every past decision or entry in memory at once, that 50 requests can be granted at once for a part that's in 200 gaps, that the history is quick at 20,000 entries, and that an exception's screen is at 5,000 entries of pieces.
- That no two parts' titles look the same, and that the history lists a chain whenever a link has changed. Letters of different alphabets that look alike aren't told apart.
- That a site which other machines can reach refuses to invite anyone with SMTP=log.
- That data from before pieces were counted opens as NOTES.md says.
- Lost replies, crashes and restarts, the sum that's shown while a chain is edited, and everything on the page, including the board's order, which requests have tick boxes, that just the ticked ones are sent, time zones, and that the longest names fit at 1,280 and 390 pixels.

Nothing can check that the engineers have recorded every gap, that a measurement or a count is right, or that the pieces are gone when a reviewer closes something.

## Finding your way

| Where | What |
|-|-|
| share/ | Sizes, and how a chain adds up. The page uses these too |
| src/state.stet, drawings.stet, register.stet, revisions.stet | What's saved, and the rules for every change |
| src/audit.stet, changes.stet | The rules' check on the history, and reading it |
| src/access.stet | Who may do what |
| src/stacks.stet, effects.stet | Worst cases, the check on them, and what an exception does to them |
| src/counts.stet, stocks.stet | Recording and voiding pieces, and what's left |
| src/trials.stet | Verdicts on a whole queue of requests, from one pass over the gaps |
| src/selections.stet, turns.stet | Granting several at once, and judging each at its turn |
| src/spelling.stet | When two names are the same |
| src/safety.stet, ledger.stet, what_if.stet, figures.stet | The harms to prevent, and what true figures are. Only proofs use these |
| src/model.tests, draws.tests, runs.tests | The plain model, and the runs that compare the server with it |
| The rest of src/ | Queries and mutations, each with its tests |
| site/src/ | The screens |
| test/ | Scripts that run the built server, and data that an older release saved |

The page uses Stet's look, data table, sortable list, combobox, dialog, menus, tabs, toasts and icons. The gauges and the chain diagram are drawn by hand, since Stet has no part for charts. A chain isn't a MultiSelect, since each link has a sign and a part can be in it twice. The board's tick boxes aren't the data table's, since the board is a list, only some rows have one, and there's a limit. There are no tooltips, since every figure is printed beside its gauge. The history doesn't use the diff view, which is for files and documents, since a drawing's few values read better side by side.

## Putting it online
Data that was saved before pieces were counted opens with all that was asked for left under each open exception. Data from before there were earlier drawings opens with none, and with an empty history. Neither older release can read what this one saves, so back up first. If an older release let a part leave a chain while it had an open exception, the part isn't put back, so look through the history for that.

Stet's pages are experimental, and `stet doc KNOWN.pages` lists their known bugs.

For a hosting service, run `stet release --verify --target x86_64-linux-gnu` and then `stet deploy docker`, which adds a Dockerfile and out/backup. Ship everything in out/, and give it these settings. `stet doc DEPLOY BACKUPS` has the rest.
- HOST=0.0.0.0 serves other machines, and PORT is 8080 by default. HOSTS lists the names that people call it by, separated by commas, such as notes.example.com or a router's nas.lan or nas.fritz.box. The server refuses any other, apart from an address or a local name such as localhost.
- STET_BEHIND_PROXY=https says that a proxy in front of it handles TLS. With no proxy, as on a local network, set it to `none`. Passwords and cookies then travel unencrypted.
- DATA is the folder that it saves in, which has to be on a disk that lasts. After the first start, set DATA_THERE=1, so that it won't start empty if that disk is missing. Back it up with `out/backup --from FOLDER --to NEW_FOLDER`, and never with cp.
- ADMIN_EMAIL and ADMIN_PASSWORD add an admin. Use an address that's yours, since its mail can reset the password. If no admin can sign in, a new address adds another.
- SMTP is the mail relay's HOST:PORT, and SMTP_LOGIN is user:password@HOST if it needs a login. MAIL_FROM is the sender's address, and SITE_URL is where a mail's links lead. A site that other machines can reach needs a relay, even on a local network. Without one, inviting is refused with "This site can't send email yet.", and no password can be reset. SMTP=log prints each mail instead, but only while the site is just for your own machine, since whoever read those links could sign in. With HOSTS set as above, it prints none.
