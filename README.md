# Wiper Drawing Deviations

A batch of wiper arms comes out slightly too long, and the factory would like to use it anyway. That may be safe by itself, and unsafe beside the slightly long blades that were let through last week. This web app adds up such effects, so that a quality reviewer can see what's safe, and it never lets two batches through that would fail together.

It uses a few words in a special way.

- A **drawing** gives the range of sizes that a part may have. An arm's might allow 519.600 to 520.400 mm.
- A **gap** is a distance in the finished wiper that has to stay within limits, such as from the blade's tip to the edge of the windshield.
- A **chain** is the list of parts whose sizes add or subtract to make a gap. That gap is the windshield, less the arm, the adapter and the blade.
- An **exception** is permission to use a batch that's outside its drawing. It's open from when it's granted until a reviewer closes it.
- A gap's **worst case** is the narrowest and the widest that it could be, with any mix of the pieces that may be used. It counts every open exception, and is exact to the micrometer (µm), which is 0.001 mm.

Engineers record the drawings and the gaps. Production staff ask for exceptions, and count the pieces as they use or scrap them. Quality reviewers grant, refuse and close the exceptions, and admins invite everyone.

When an engineer narrows a drawing, pieces that were made to the old range may still be on the line. So that range goes on counting, as an **earlier drawing**, until a reviewer closes it. Every change to a part or a gap is kept in a history. [NOTES.md](NOTES.md) has the exact rules.

## Trying it

You need Stet, which is the language that this is written in. Start the server from this folder. It saves everything in data/, and the example assumes that there's nothing there yet.

    ADMIN_EMAIL=you@example.com ADMIN_PASSWORD=a-long-password stet run

You'll play four people, so sign out whenever the next one takes over.

1. **As the admin,** open http://127.0.0.1:8080, and sign in with that address and password. Under People, invite eva@example.com as an engineer, pat@example.com in production and rae@example.com as a quality reviewer. No mail is sent, and the server prints a link for each instead. Open each link, and choose that person's password.
2. **As Eva, the engineer,** go to Parts and press "Load a sample wiper system". Under Gaps, open "Driver blade to windshield edge". Its limits are 35.500 to 41.000 mm, and its worst case is 36.150 to 39.850 mm, so it could get 650 µm narrower.
3. **As Pat, in production,** press "Request an exception" on the board. Pick the driver arm, and enter a size of 520.780 mm, 100 pieces, and any batch and reason. The page says that the tightest gap would have 270 µm to spare. Send the request, which becomes EX-1.
4. **Still as Pat,** do the same for a driver blade of 300.850 mm. That would leave 300 µm to spare, and becomes EX-2.
5. **As Rae, the reviewer,** you'll see both on the board, marked "Fits". Open "Driver arm, 380 µm over". With it, the gap's worst case would be 35.770 to 39.850 mm, and the page warns that "Granting this would leave no room for EX-2." Press "Grant".
6. **Back on the board,** the blade is now marked "Doesn't fit", and can't be granted. Its screen says that the gap "could narrow to 35.420 mm, which is 80 µm under its limit."

To make room, have Pat open EX-1 and record its 100 pieces as used, and have Rae close it. Rae can then grant EX-2, which makes the worst case 35.800 to 39.850 mm.

A reviewer can also grant fewer pieces than were asked for, set a time to use them by, or tick several requests on the board and grant them at once.

## What's proved, and what's only tested

Stet's prover checks a claim for every possible input. These are proved of every change that the server can make.

- If all of the gaps are within their limits before a change, they still are after it, with any mix of the pieces that may be used. So two exceptions that fail together are never both open.
- An open exception goes on counting in each gap that has its part, and only a reviewer closes it. Narrowing the drawing of a part that has been in a gap leaves its old sizes counted.
- No more pieces are used or scrapped than were granted, and none is recorded as used from its use-by time on.
- Only engineers change parts and gaps, only production asks and records pieces, and only reviewers decide, never on their own requests.
- A request is decided at most once, and the decision keeps the figures that were true at that moment. Each change to a part or a gap is in the history, which is never rewritten.

These are proved of the server's calls as they are today.

- The worst cases that it sends for a gap's screen or a request's are exact. A request comes with every gap that its part is in, and its figures show a fit just when all of those would stay within their limits.
- On a request's own screen, a decision is saved only if the figures that the reviewer saw are still true. A reviewer who has those figures can grant someone else's waiting request whenever it fits, for a valid number of pieces and time.
- Granting several at once changes only the requests that were sent as ticked, and the answer says truly which were granted. The warning beforehand has just the unticked requests that would lose their room.

The proofs trust that Stet's store keeps its rows and makes one change at a time, and that the server knows who is calling. They say nothing of a call that crashes, which saves nothing, or of rows that an older release saved. A new release checks those, and won't start if a gap is outside its limits or the counts of pieces don't add up.

There are some narrower proofs beside the code, but take everything else as only tested. That includes all that the page shows and sends, signing in, who may read what, the wording of refusals, which names count as the same, and speed. When several requests are granted at once, it's also only tested that each one that may be granted is, and that any change in its figures is noticed.

The tests compare the server with a plain model that builds every possible wiper, over random runs in which people act at the same moment or from stale screens. Others lose replies, crash the server, drive the page, and fill the built server with a large factory.

## Known limits

- **The app knows only what people record.** It can't tell whether a gap is missing, a measurement or a count is wrong, or pieces are still on the line when a reviewer closes something.
- **One engineer can free room with no reviewer.** They can loosen a gap's limits, add to its chain, or record a gap without a part that belongs in it. They can swap out a part that has no open exception, and its earlier drawings then stop counting there. They can also delete or renumber a part that has left its gaps, and record it afresh with a narrower range. The history shows each such step.
- **Admins are trusted.** One who invited two addresses of their own could ask with one and grant with the other. Any admin can demote or disable another, and two accounts may have the same name.
- **Pieces can be counted twice.** If a reply is lost and the page is reloaded, it may ask whether the pieces were saved. Someone who wrongly answers "It wasn't saved" and sends them again has to void one of the two entries.
- **One change can leave out many ticked requests.** If the oldest is withdrawn while the confirmation is open, those that counted it have new figures, and have to be ticked again.
- **Some text can mislead.** The board says how far a request is outside the drawing that it was made against, and only its own screen says if that has changed. Letters of different alphabets that look alike count as different, and a change of only spacing can look like no change in the history. A batch's name in a right-to-left script can displace the count beside it.
- **An admin isn't told if an invitation bounces.** Only the server's log says so.
- **All of the data is held in memory, and the board lists every waiting request.** Nothing limits how many there are. With 100,000 waiting, the board's data came to 26 MB.
- **Stet's support for web pages is experimental.**

## Putting it online

The Docker and backup steps here are untried, since the copy of Stet that this was built with lacks the tool for them. Try them, and restoring a backup, before you rely on them.

For a hosting service, run `stet release --verify --target x86_64-linux-gnu` and then `stet deploy docker`, which should add a Dockerfile and out/backup. Ship everything in out/, and give it these environment variables.

- HOST=0.0.0.0 serves other machines, and PORT is 8080 by default. HOSTS lists the names that people call it by, separated by commas, such as wipers.example.com or nas.lan. The server refuses any other, apart from an address or a local name such as localhost.
- STET_BEHIND_PROXY=https says that a proxy in front of it handles TLS. With no proxy, as on a local network, set it to `none`. Passwords and cookies then travel unencrypted.
- DATA is the folder that it saves in, which has to be on a disk that lasts. After the first start, set DATA_THERE=1, so that it won't start empty if that disk is missing. Back it up with `out/backup --from FOLDER --to NEW_FOLDER`, and never with cp.
- ADMIN_EMAIL and ADMIN_PASSWORD add an admin. Use an address that's yours, since its mail can reset the password. If no admin can sign in, a new address adds another.
- SMTP is the mail relay's HOST:PORT, and SMTP_LOGIN is user:password@HOST if it needs a login. MAIL_FROM is the sender's address, and SITE_URL is where a mail's links lead.

A site that other machines can reach needs a mail relay, even on a local network. Without one, inviting is refused with "This site can't send email yet.", and no password can be reset. SMTP=log prints each mail instead, but only while the site is just for your own machine, since whoever read those links could sign in.

This release opens an older one's data, but the older one may not read what this one saves, so back up before you upgrade. Data from before there was a history opens with an empty one, and with no earlier drawings. If an older release let a part leave a chain while it had an open exception, the part isn't put back, so look through the history for that.

## Working on it

`stet run --watch` serves the app at http://127.0.0.1:8081, and takes each edit as you save it. That and the tests need Node 22.15 or later, and the tests also use Chromium and Python 3. A change has to pass these two commands, and [AGENTS.md](AGENTS.md) has the project's habits.

    stet prove --thorough
    stet test --thorough --scripts

| Where | What |
|-|-|
| share/ | Sizes, and how a chain adds up. The page uses these too |
| src/state.stet, drawings.stet, register.stet, revisions.stet | What's saved |
| src/rules/, audit.stet | The rules for every change, by subject, and their check on the history |
| src/access.stet | Who may do what |
| src/stacks.stet, effects.stet, trials.stet | Worst cases, what an exception does to them, and verdicts on a whole queue |
| src/counts.stet, stocks.stet | Recording and voiding pieces, and what's left |
| src/selections.stet, turns.stet | Granting several at once, and judging each at its turn |
| src/changes.stet | Reading the history |
| src/safety.stet, ledger.stet, what_if.stet, figures.stet | The harms to prevent, and what true figures are. Only proofs use these |
| src/model.tests, draws.tests, runs.tests | The plain model, and the runs that compare the server with it |
| The rest of src/ | Queries and mutations, each with its tests |
| site/src/ | The screens, and the views that they share |
| test/ | Scripts that run the built server, and data that an older release saved |

The page uses Stet's look, data table, sortable list, combobox, dialog, menus, tabs, toasts and icons. The gauges and the chain diagram are drawn by hand, since Stet has no part for charts. A chain isn't a MultiSelect, since each link has a sign and a part can be in it twice. The board's tick boxes aren't the data table's, since the board is a list, only some rows have one, and there's a limit. There are no tooltips, since every figure is printed beside its gauge. The history doesn't use the diff view, which is for files and documents, since a drawing's few values read better side by side.
