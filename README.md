# Release Candidate Checklist

A release checklist in which each new candidate build reopens only the checks that cover what it changed. A manager lists the checks and tags each with product areas, and ticks the areas that each candidate changed. Testers record passes and failures against a named candidate. The team sees which passes still stand, which checks need repeating, and which candidate reopened each, and testers are emailed what a new candidate reopened of theirs. The manager ships once every pass stands. If a release has platforms, such as iOS and Android, a check can need its own pass on each, and a candidate's change can be narrowed to some of them.

    ADMIN_EMAIL=you@example.com ADMIN_PASSWORD=a-long-password stet run --watch

That needs Node 22.15 or later, and prints the mail that it would send. Open http://127.0.0.1:8081, sign in as that admin, and start a release. Invite testers under People, and put them on the release's team under Setup. The server also starts with no settings, but only an admin can make someone a manager.

NOTES.md has the rules.

## What it can't know
**What a tester has read.** Pass asks first if it would clear someone else's open failure, or if an edit from outside the tab has called for a new pass since the tab first showed the check. That goes by the tab alone. So he isn't asked if he read the old steps in another tab, on another device or on paper, and this tab first showed the check after the edit. A tab also forgets what it showed when it's closed or signed out, or at a reload if the browser won't store anything. And confirming doesn't show that he read the question.

**Every name that looks like another.** A new name for a person, area, platform or candidate is refused if it reads as another's once characters that draw nothing or a blank are allowed for, if it draws nothing, or if it overrides the direction of writing. Look-alike letters from other alphabets are allowed, so that names in any script work. "Mia" with a Cyrillic і is therefore a different name from "Mia". Names that were saved earlier stay as they are.

## What's proved
`stet prove` shows these for any list of candidates, edits and results. If a check has platforms, these rules hold for each one separately, going by its own results, edits and changed areas.
- A check counts as passed exactly when it has a pass that no later candidate's changes touch and no edit has outdated, and no uncleared failure that's just as current.
- A check never counts as passed if a candidate has changed one of its areas since it was last tested, and a candidate that changes none of them leaves it just as it stood.
- Once an edit has reopened a check, it needs a pass from a screen that had the edit, on the candidate that was then the newest or a later one. If all its results are from before the edit, it needs repeating, and with none it's untested.
- A failure that's still current keeps its check failing until there's a pass whose screen had it. Passes that were saved before the app kept track of that clear every earlier failure, as they did then.
- Pass's question goes by the oldest candidate on which a pass would clear each open failure. A new pass from a screen that had the failure and the check's edits clears it exactly when it's on that candidate or a later one.
- Passes on older candidates never hide a failure on the newest.
- A check with platforms is failing if any of them is. Otherwise it needs repeating if any does, or else is untested if any is. It's only passed with a pass that names each of them.
- A result on one platform never changes how its check stands on another, and nor does an edit that only adds another.
- A result counts on a platform only if its check had that when it was saved, and it names that platform or is a failure that names none.
- The candidate that's named as reopening a check is the first to change its areas after its newest result.
- A failing check shows its last open failure. Any other shows the last result on its newest tested candidate, and a passed check leaves out those that an edit outdated.
- The preview's forecast for a check, that it's reopened or that its pass carries forward, is what the new candidate then does to it, if nothing else has changed meanwhile.
- The warning beside Ship is made from lists of just the areas that a candidate after the first changed and that no check covers, leaving out dropped checks. There's one list for the release and one for each platform. A check with no platforms covers them all.

It shows these of the server's queries and mutations:
- A result is taken exactly when it's valid. It has to come from the team of an open release, for a candidate that exists and a check that hasn't been dropped. A failure needs a note, any platform has to be the release's, and its screen can't have had more edits or results than are saved.
- It's saved with the check, candidate, platform, outcome and note that were sent, how many results its screen had and which platforms its check had, under the sender's account and present name. It goes after that check's earlier results, whatever the clock says, and no other check's results change. Reading a check's results finds them all, in that order.
- A release ships exactly when it's open, its manager names its newest candidate, and it has checks that all have a standing pass on each of their platforms, leaving out dropped ones.
- A new check or candidate is saved with just the areas and platforms that were ticked. Ticking a missed area or widening a tick adds just that area to the candidate, on just the platforms that were asked for.
- An edit is saved as reopening its check exactly when it changes the areas or the platforms, or changes the title or steps without "Wording only". If it only adds platforms to a check that has some, it reopens just those, and otherwise the whole check. It's saved with its editor's name, the newest candidate and the mark that its tab sent. The checklist and a check's screen are sent all such edits.
- A new check never takes another's number. Adding, editing, dropping or restoring a check changes no other, and the last two change nothing else in it.
- The checklist has every check with its true status, and a line for each of its platforms. Each has its own status, and the note, tester and candidate of the result that it should show. A reopened check's reason names the candidate that reopened it, or else whose edit did.
- A release's totals count those statuses, and show every check as passed exactly when shipping would agree. A "for you" count is of the checks that are untested or need repeating on any platform, and were assigned to that person. It's 0 unless they're on the team and the release is open.
- Each email is written from a list of checks for one person. That list has only checks that the candidate reopened, on just the platforms where it did, and no dropped ones. Each is assigned to that person, or is anyone's and was showing their result there.
- Every reopened platform is on its person's list, unless that's the manager or someone who has left the team. No list is empty, and a check is reopened here exactly when the preview's forecast says so.
- Only entering a candidate queues such an email, and queuing never refuses the candidate. Each try at sending one first checks that a person is on a release's team and isn't disabled. That it checks the email's own recipient and release is only tested.
- History has each check's status at each candidate, on each of its present platforms, and whether that candidate or an edit reopened it. It leaves out dropped checks. A failing column is marked exactly when one of its open failures was recorded on that candidate. A check with no platforms is failing in each column where one that it has lost was.
- A check's list of results has them all, and marks just those that never counted or are outdated on all of its platforms.
- The checklist, the totals, the history and each check's results are sent to just those who may see the release.
- A request to enable an account only succeeds for an admin.
- The permission checks let just those whom NOTES.md names see a release, record on it, manage it, shelve it or hand it over. They give a stranger the same refusal whether or not it exists, and it's never in a stranger's list of releases.

It shows these of the page:
- A candidate after the first is only sent with no ticks once the manager has said yes to a question.
- A pass is only sent once the step that decides whether to ask has agreed to it. When that step asks, and what it shows, are only tested.

And it shows that no mutation can break these, which are also checked on every save:
- Only a release's manager ships it, only as its newest candidate, and only if it has checks and all of them, apart from dropped ones, have a standing pass on each of their platforms.
- Once it has shipped, its details, team, areas, platforms, checks, candidates and results never change. The same goes while it's shelved, except that it can be resumed or handed over.
- Only its manager changes a release or its areas, platforms, checks and candidates. An admin can only hand it over, which takes nobody off its team, and adds only the new manager.
- A result is recorded by someone on the team, under their own account, for a candidate that exists and a check that hasn't been dropped. Any platform that it names is the release's. It goes after that check's earlier ones. It's never changed or removed, and nor is a line of the activity.
- No edit to a check turns it from not passed to passed. Its edits are never forgotten, and its areas and platforms never change without one.
- No check or candidate is erased, a candidate is never renamed and never loses a tick or has one narrowed, and an area that's in use isn't removed.
- Only a manager or an admin sets someone else's name, and no rename changes who a result says recorded it.

### Where the proofs stop
- They begin with a call's arguments and its caller, and end with its result. Signing in, the network, the disk and the page are outside them, apart from the preview's forecast, the choice of areas to warn of, and the two rules for the page above. Those two rest on Stet's experimental model of a page.
- They go by the areas that a check covers now, and those that are ticked on each candidate. If a check has lost its last platform, its old results are kept from counting by that edit, and not by their platforms. They take the manager's word for "Wording only".
- They take the page's word for which edits and failures a tester's screen had. It's the page that asks him about them, so a direct call to the server isn't asked.
- They say nothing of how long a call takes, or of one that panics or whose save fails, as on a full disk.
- They take the word of Stet's store for how it keeps and walks rows.
- The last list is about this build's changes, and not about rows that another build saved. An edit that an earlier build saved reopens nothing.

## What's checked at run time
These are checked on every save, and on the stored rows when a build with new rules starts. A change that broke one would be refused.
- Every tag names one of its release's areas or platforms.
- Checks and candidates are numbered from 1, with no gaps. The proofs about the history and about candidates' names rest on this, and it's proved that the check is enough for them.

Every save is also refused if a new name or a new teammate would give a team two names that read the same, or if it would rename a platform or remove one that a check, a narrowed tick or a result names.

## What's only tested
- That the page sends the candidate that the tester's screen named, the platform whose button was pressed, and which edits and results had reached it, through live updates, reloads and slow or lost requests, and that a result is saved once through a crash.
- That Pass asks just when it should, shows each failure that it would clear and the edited check, and that the answer covers nothing that arrives meanwhile. src/asking.tests plays generated sittings at one tab for that.
- That each screen draws what it was sent, that the preview adds up its forecasts, and that the warning beside Ship puts its lists together. So are the platform filter and each platform's count of checks to go.
- The rest of the wording: which areas a reason names, the name that's shown for a platform, that a failure was cleared without a fix, why a listed result no longer counts, what a tester is told of a result that falls short, a row's other open failures, and the activity.
- That allowed actions other than recording and shipping succeed, that an edit or a copy saves what was asked for, and that someone's list has all their releases.
- That the activity keeps its authors' names, that a name which reads as another's, draws nothing or overrides direction is refused, and so is an edit or a drop from a screen that's out of date.
- That no reply tells an outsider about a release or its failures. Its tables can only be read after a permission check, but what each query and mutation then sends is tested.
- That entering a candidate makes the lists for its emails, and that each list becomes one email, in order, to that person's address. So are the email's other words and its link, and that no title or name breaks a line in it.
- That an email is saved with its candidate or not at all, that entering one doesn't wait for the relay, that the email goes after an outage or a restart, and that a site which can't send mail queues none.
- That no request panics, and that calls which arrive together take effect one at a time.

src/model.tests compares the whole server with a plain model, on generated steps, including the emails that it sends. `stet test --scripts` runs all the tests, and also fills the built server to its limits, with platforms and without, and times each call. test/largest_mail.py has it send the largest emails to a real relay. test/before_platforms.py opens a small store that the build before platforms wrote, and test/odd_names.py one with names that are now refused. src/layout.tests needs Chromium.

## Reading the code
Start with src/rows.stet for the data, src/standing.stet for when a pass stands, src/rules.stet for what every change has to obey, and src/access.stet for who may do what. src/repeats.stet works out who is emailed what, and src/repeat_mail.stet sends it. The files that end in _claims.stet spell out what the claims mean, and never run. Most other files in src/ export what the screens in site/src/ call. site/src/asking.stet has Pass's question.

The page uses Stet's look, data table, dialogs, menus, toasts, tooltips and MultiSelect. It leaves out these parts:
- Tabs, since a release's screens are links with their own addresses.
- The data table for the main checklist, whose rows are a sentence and buttons and not columns.
- MultiSelect for areas and platforms, since the manager has to see those that she hasn't ticked.
- RelativeTime in the activity, since only a mouse can get the exact time from it.
- `dialog.confirm` for Pass's question, since that takes plain text and this has a list of failures and a check.
- Sortable lists, since checks are grouped by how they stand.

## Putting it online
Stet's pages are experimental, and `stet doc KNOWN.pages` lists their known bugs.

For a hosting service, run `stet release --verify --target x86_64-linux-gnu` and then `stet deploy docker`, which adds a Dockerfile and out/backup. Ship everything in out/, and give it these settings. `stet doc DEPLOY BACKUPS` has the rest.
- HOST=0.0.0.0 serves other machines, and PORT is 8080 by default. HOSTS lists the names that people call it by, separated by commas, such as notes.example.com or a router's nas.lan or nas.fritz.box. The server refuses any other, apart from an address or a local name such as localhost.
- STET_BEHIND_PROXY=https says that a proxy in front of it handles TLS. With no proxy, as on a local network, set it to `none`. Passwords and cookies then travel unencrypted.
- DATA is the folder that it saves in, which has to be on a disk that lasts. After the first start, set DATA_THERE=1, so that it won't start empty if that disk is missing. Back it up with `out/backup --from FOLDER --to NEW_FOLDER`, and never with cp.
- ADMIN_EMAIL and ADMIN_PASSWORD add an admin. Use an address that's yours, since its mail can reset the password. If no admin can sign in, a new address adds another.
- SMTP is the mail relay's HOST:PORT, and SMTP_LOGIN is user:password@HOST if it needs a login. MAIL_FROM is the sender's address, and SITE_URL is where a mail's links lead. Without all of SMTP, MAIL_FROM and SITE_URL, it sends no mail, and logs why as it starts.

This build opens an earlier one's data as it is, but going back afterward takes a backup.

There's no limit on results or releases, so a teammate or a manager with a script could fill the server. A check runs out of room at about 16,000 results with the longest notes.

Working out a candidate's emails is part of saving it, and holds up other saves. With 1,000 checks and 200 candidates that takes about 15 ms, or nearly 2 s if every check covers all 60 areas on 8 platforms and every tick is narrowed. An email that the relay keeps refusing is logged and tried again until its person is disabled or leaves the team.

Any admin can demote or disable the other admins.
