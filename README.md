# Wiper Drawing Deviations

A factory's review board for slightly off-size wiper parts. Engineers record each part's allowed sizes, and the chains of sizes that make a gap. Production asks for an exception with a measured size. The board shows each affected gap's worst case, with every open exception counted, and a quality reviewer grants it, refuses it or later closes it. [NOTES.md](NOTES.md) has the rules.

## Starting it

    ADMIN_EMAIL=you@example.com ADMIN_PASSWORD=a-long-password stet run --watch

Sign in at http://127.0.0.1:8081, and under People invite an engineer, someone in production and a quality reviewer. `stet run` prints their invitations. The engineer can load a sample wiper system under Parts. To see two exceptions clash in it, ask for a driver arm of 520.780 mm and a driver blade of 300.850 mm.

Any admin can demote or disable another. `stet run --watch` and the tests need Node 22.15 or later, and the tests also use Chromium and Python 3.

    stet prove --thorough
    stet test --thorough --scripts

## What's proved, and what's only tested

**Checked on every change, by a check that's proved.** Nothing is saved unless every gap's worst case is within its limits. It's proved that when this check passes, no mix of pieces that are within their drawings or under open exceptions can put a recorded gap outside its limits. That the store makes one change at a time is taken on trust, and tested by having reviewers race.

**Proved about the sums.** For given ranges of sizes, a chain's worst case is exact to the micrometer. No build is worse, and both of its ends can be built.

**Proved for every mutation.**
- Only an engineer changes a part or a gap.
- Only production staff ask for an exception, in their own name, and only whoever asked withdraws it.
- Only a reviewer grants, refuses or closes one, in their own name, and they never grant or refuse their own request.
- A request is decided at most once, only an open exception is closed, and nothing is reopened.
- No request or decision is changed or deleted, and a part that has an exception isn't deleted.

**Only tested.**
- That an exception which fits can be granted, and that what's saved is what was typed.
- That nobody decides on figures that have changed since they saw them.
- The verdicts, the room that's left for a part, and the choice of gaps to show. These are compared with a slow model that builds every wiper.
- That a visitor sees nothing, and only admins see email addresses. No table is private, since everyone who is signed in may read every row.
- Lost replies, crashes and restarts, and everything on the page.

Nothing can check that the engineers have recorded every gap, or that a measurement is right.

## Finding your way

| Where | What |
|-|-|
| share/ | Sizes, and how a chain adds up. The page uses these too |
| src/state.stet, drawings.stet, register.stet | What's saved, and the rules for every change |
| src/access.stet | Who may do what |
| src/safety.stet, stacks.stet | The harm to prevent, and the check that prevents it |
| The rest of src/ | Queries and mutations, each with its tests |
| site/src/ | The screens |
| test/ | Scripts that run the built server |

The page uses Stet's look, data table, sortable list, combobox, dialog, menus, tabs, toasts and icons. The gauges and the chain diagram are drawn by hand, since Stet has no part for charts. A chain isn't a MultiSelect, since each link has a sign and a part can be in it twice. There are no tooltips, since every figure is printed beside its gauge.

## Putting it online
Stet's pages are experimental, and `stet doc KNOWN.pages` lists their known bugs.

For a hosting service, run `stet release --verify --target x86_64-linux-gnu` and then `stet deploy docker`, which adds a Dockerfile and out/backup. Ship everything in out/, and give it these settings. `stet doc DEPLOY BACKUPS` has the rest.
- HOST=0.0.0.0 serves other machines, and PORT is 8080 by default. HOSTS lists the names that people call it by, separated by commas, such as notes.example.com or a router's nas.lan or nas.fritz.box. The server refuses any other, apart from an address or a local name such as localhost.
- STET_BEHIND_PROXY=https says that a proxy in front of it handles TLS. With no proxy, as on a local network, set it to `none`. Passwords and cookies then travel unencrypted.
- DATA is the folder that it saves in, which has to be on a disk that lasts. After the first start, set DATA_THERE=1, so that it won't start empty if that disk is missing. Back it up with `out/backup --from FOLDER --to NEW_FOLDER`, and never with cp.
- ADMIN_EMAIL and ADMIN_PASSWORD add an admin. Use an address that's yours, since its mail can reset the password. If no admin can sign in, a new address adds another.
- SMTP is the mail relay's HOST:PORT, and SMTP_LOGIN is user:password@HOST if it needs a login. MAIL_FROM is the sender's address, and SITE_URL is where a mail's links lead. Without these nobody can be invited, unless SMTP=log, which prints each mail instead.
