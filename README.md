# Release Candidate Checklist

This is a web app for a team that tests each release by hand. It saves them from repeating every check on every new build, since a build only reopens the checks that cover what it changed.

A manager lists the checks that must pass, and says which areas of the product each one covers. Whenever she enters a candidate, which is a build that might ship, she ticks the areas that changed. Testers record passes and failures against a named candidate, and are emailed when a new one reopens their checks. The manager ships once every pass stands. If the product has platforms, such as iOS and Android, a check can need its own pass on each.

## Trying it
You need Stet, and Node 22.15 or later. Start the server from this folder:

    ADMIN_EMAIL=you@example.com ADMIN_PASSWORD=a-long-password stet run --watch

1. Open http://127.0.0.1:8081, and sign in with that address and password.
2. Press **New release**, name it Shop 4.2, and press **Start release**.
3. Press **Name the areas**, and use **Add area** to add Cart and then Search.
4. Go to **Checklist**, and press **Add check**. Type Checkout, tick Cart, and press **Add to checklist**. Add Filters in the same way, ticking Search, and press **Close**. Both are listed under "Not tested".
5. Press **New candidate**, and then **Enter candidate**, to enter RC1.
6. Press **Pass on RC1** beside each check. The page says "RC1 is ready to ship".
7. Suppose that the cart then needs a fix. Press **New candidate** and tick Cart. The form says "This reopens 1 check, and 1 pass carries forward." Press **Enter candidate**.
8. Filters keeps its pass, but Checkout needs repeating. Its row says "Reopened by RC2, which changed Cart. Admin passed it on RC1."
9. Press **Pass on RC2** beside Checkout. Press **Ship RC2**, and then **Ship it**.

To work with others, invite them under **People**, and put them on the release's team under **Setup**. When it's run this way, the server prints its mail instead of sending it. NOTES.md has the app's rules.

## What it can't know
**What a tester has read.** Pass asks first if it would clear someone else's open failure, or if an edit from outside the tab has called for a new pass since the tab first showed the check. That goes by the tab alone. So he isn't asked if he read the old steps in another tab, on another device or on paper, and this tab first showed the check after the edit. A tab also forgets what it showed when it's closed or signed out, or at a reload if the browser won't store anything. And confirming doesn't show that he read the question.

**Every name that looks like another.** A new name for a person, area, platform or candidate is refused if it reads as another's once characters that draw nothing or a blank are allowed for, if it draws nothing, or if it overrides the direction of writing. Look-alike letters from other alphabets are allowed, so that names in any script work. "Mia" with a Cyrillic і is therefore a different name from "Mia". Names that were saved earlier stay as they are.

## What's proved
`stet prove` shows these for every input. If a check has platforms, each is judged by itself.
- A check counts as passed exactly when it has a pass that no later candidate or edit has outdated, and no open failure. No edit turns a check from not passed to passed.
- A failure stays open until it's outdated, or until a pass from a screen that had it is recorded on the same candidate or a newer one. Passes that were saved before the app kept track of screens are taken to have had every earlier failure.
- A result is taken exactly when it's valid and comes from the team of an open release. It's saved with the candidate and platform that were sent, and is never changed or removed.
- A release ships exactly when it's open, its manager names its newest candidate, and it has checks that all count as passed, leaving out dropped ones. After that, its checks, candidates and results never change.
- An edit is saved as reopening just what NOTES.md says, and a candidate never loses a tick.
- The checklist, the totals and History are sent each check's true status, and only to those who may see the release. A reopened check's reason names the right candidate or editor, and the preview's forecast for a check is what the candidate then does to it.
- The list behind each email has just the checks that its candidate reopened for that person.
- Only a release's manager changes its areas, platforms, checks and candidates.

The proofs begin with a call's arguments and its caller, and end with its result. So they leave out signing in, the network, the disk, nearly all of the page, calls that panic, and what an earlier build saved. They trust Stet's store, the manager's ticks and her "Wording only", and the page's word for what a tester's screen had. A direct call to the server isn't asked Pass's question. `stet prove --list-claims` lists every claim.

A few rules aren't proved, but are checked on every save. Tags name real areas and platforms, checks and candidates are numbered without gaps, no team gains two namesakes, and a platform is never renamed, or removed while it's in use. The proofs about History and candidates' names rest on that numbering.

## What's only tested
- The page sends the candidate and platform that the tester saw, asks Pass's question at the right times, and draws what it was sent.
- A failing check lists all of its open failures, and the rest of the wording is right.
- Names that clash are refused, and so is an edit or a drop from a screen that's out of date.
- No reply tells an outsider about a release.
- Entering a candidate makes those lists, and each becomes one email to the right person, which goes even after an outage or a restart.
- A result is saved once through a crash, calls that arrive together take effect one at a time, and no request panics.
- Each screen's data comes in time at the app's limits, and data from earlier builds still opens.

`stet test --scripts` runs the tests. They include the example above, and a comparison of the whole server with a plain model. Those of the layout need Chromium.

## Reading the code
The server is in src/, the page is in site/src/, and what both use is in share/. Start with src/rows.stet for the data, src/standing.stet for when a pass stands, src/edits.stet for what an edit reopens, src/rules.stet for what every change has to obey, and src/access.stet for who may do what. The files that end in _claims.stet spell out what the claims mean, and never run.

The page uses Stet's look, data table, dialogs, menus, toasts, tooltips and MultiSelect. It leaves out these parts:
- Tabs, since a release's screens are links with their own addresses.
- The data table for the main checklist, whose rows are a sentence and buttons and not columns.
- MultiSelect for areas and platforms, since the manager has to see those that she hasn't ticked.
- RelativeTime in the activity, since only a mouse can get the exact time from it.
- `dialog.confirm` for Pass's question, since that takes plain text and this has a list of failures and a check.
- Sortable lists, since checks are grouped by how they stand.

## Putting it online
Stet's pages are experimental, and `stet doc KNOWN.pages` lists their known bugs.

For a hosting service, run `stet release --verify --target x86_64-linux-gnu` and then `stet deploy docker`, which adds a Dockerfile and out/backup. Ship everything in out/, and give it these settings. `stet doc DEPLOY BACKUPS` has the rest.
- HOST=0.0.0.0 serves other machines, and PORT is 8080 by default. HOSTS lists the names that people call it by, separated by commas, such as notes.example.com or a router's nas.lan or nas.fritz.box. The server refuses any other, apart from an address or a local name such as localhost.
- STET_BEHIND_PROXY=https says that a proxy in front of it handles TLS. With no proxy, as on a local network, set it to `none`. Passwords and cookies then travel unencrypted.
- DATA is the folder that it saves in, which has to be on a disk that lasts. After the first start, set DATA_THERE=1, so that it won't start empty if that disk is missing. Back it up with `out/backup --from FOLDER --to NEW_FOLDER`, and never with cp.
- ADMIN_EMAIL and ADMIN_PASSWORD add an admin. Use an address that's yours, since its mail can reset the password. If no admin can sign in, a new address adds another.
- SMTP is the mail relay's HOST:PORT, and SMTP_LOGIN is user:password@HOST if it needs a login. MAIL_FROM is the sender's address, and SITE_URL is where a mail's links lead. Without all of SMTP, MAIL_FROM and SITE_URL, it sends no mail, and logs why as it starts.

This build opens an earlier one's data as it is, but going back afterward takes a backup.

There's no limit on results or releases, so a teammate or a manager with a script could fill the server. A check runs out of room at about 16,000 results with the longest notes. Screens such as History stop loading sooner, at between 10,000 and 11,000 of the longest open failures on one check.

Working out a candidate's emails is part of saving it, and holds up other saves. With 1,000 checks and 200 candidates that takes about 15 ms, or nearly 2 s if every check covers all 60 areas on 8 platforms and every tick is narrowed. An email that the relay keeps refusing is logged and tried again until its person is disabled or leaves the team.

Any admin can demote or disable the other admins.
