# Release Candidate Checklist

A release checklist in which each new candidate build reopens only the checks that cover what it changed. A manager lists the checks and tags each with product areas, and ticks the areas that each candidate changed. Testers record passes and failures against a named candidate. The team sees which passes still stand, which checks need repeating, and which candidate reopened each. The manager ships once every pass stands.

    ADMIN_EMAIL=you@example.com ADMIN_PASSWORD=a-long-password stet run --watch

That needs Node 22.15 or later, and prints the mail that it would send. Open http://127.0.0.1:8081, sign in as that admin, and start a release. Invite testers under People, and put them on the release's team under Setup. The server also starts with no settings, but only an admin can make someone a manager.

NOTES.md has the rules, and the questions that the brief left open.

## What's proved
`stet prove` shows these for any list of candidates and results:
- A check counts as passed exactly when it has a pass that no later candidate's changes touch, and no uncleared failure that's just as current.
- A change that nobody has tested never counts as passed, and a candidate that changes none of a check's areas never costs it its pass.
- Passes on older candidates never hide a failure on the newest.
- The candidate that's picked as having reopened a check is the first to change its areas after its newest result.

And it shows that no mutation can break these, which are also checked on every save:
- Only a release's manager ships it, and only if it has checks and all of them, apart from dropped ones, have a standing pass. Finding a check's saved results is only tested.
- Once it has shipped, its details, team, areas, checks, candidates and results never change.
- Only its manager changes a release or its areas, checks and candidates, except that an admin can change who works on it.
- A result is recorded by someone on the team, in their own name, for a check and a candidate that exist. It's never changed or removed, and nor is a line of the activity.
- No check or candidate is erased, and a candidate never loses a tick.

These take the word of Stet's store for how it keeps rows.

## What's only tested
- That a result is saved against the candidate that the tester's screen named, through live updates, reloads, slow or lost requests and crashes.
- That each allowed action succeeds, and that each screen shows the right checks, reasons and totals. Nothing about the page is proved.
- That outsiders can't see a release. Its tables can only be read with a `Viewer`, and who gets one is proved, but the replies are tested.
- That tags name real areas, and that candidates are numbered in order, so that the one that ships is the newest. Those two are also checked on every save.

`stet test --scripts` runs all the tests, and also fills the built server to its limits.

## Reading the code
Start with src/rows.stet for the data, src/standing.stet for when a pass stands, src/rules.stet for what every change has to obey, and src/access.stet for who may do what. Most other files in src/ export what the screens in site/src/ call.

The page uses Stet's look, data table, dialogs, menus, toasts, tooltips and MultiSelect. It leaves out these parts:
- Tabs, since a release's screens are links with their own addresses.
- The data table for the main checklist, whose rows are a sentence and buttons and not columns.
- MultiSelect for areas, since the manager has to see those that she hasn't ticked.
- Sortable lists, since checks are grouped by how they stand.

## Putting it online
Stet's pages are experimental, and `stet doc KNOWN.pages` lists their known bugs.

For a hosting service, run `stet release --verify --target x86_64-linux-gnu` and then `stet deploy docker`, which adds a Dockerfile and out/backup. Ship everything in out/, and give it these settings. `stet doc DEPLOY BACKUPS` has the rest.
- HOST=0.0.0.0 serves other machines, and PORT is 8080 by default. HOSTS lists the names that people call it by, separated by commas, such as notes.example.com or a router's nas.lan or nas.fritz.box. The server refuses any other, apart from an address or a local name such as localhost.
- STET_BEHIND_PROXY=https says that a proxy in front of it handles TLS. With no proxy, as on a local network, set it to `none`. Passwords and cookies then travel unencrypted.
- DATA is the folder that it saves in, which has to be on a disk that lasts. After the first start, set DATA_THERE=1, so that it won't start empty if that disk is missing. Back it up with `out/backup --from FOLDER --to NEW_FOLDER`, and never with cp.
- ADMIN_EMAIL and ADMIN_PASSWORD add an admin. Use an address that's yours, since its mail can reset the password. If no admin can sign in, a new address adds another.
- SMTP is the mail relay's HOST:PORT, and SMTP_LOGIN is user:password@HOST if it needs a login. MAIL_FROM is the sender's address, and SITE_URL is where a mail's links lead.

Any admin can demote or disable the other admins.
