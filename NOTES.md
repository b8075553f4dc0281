# Notes

## Rules that must always hold

Who may see and do what:
- A visitor sees nothing but the sign-in screens.
- Anyone can join, as a tester. They can't tell that a release exists until its manager puts them on its team.
- A tester sees the releases whose team they're on, and records passes and failures there, only under their own account.
- A manager can also start releases, invite and disable testers, and see people's email addresses. Only a manager or an admin sets someone else's name.
- Each release has one manager. Only she changes its areas, platforms, checks, candidates and team. She can record results too.
- An admin can do what a manager can, gives out roles, and can read or hand over any release. Only an admin enables an account.

Passes:
- A pass carries forward only if no later candidate changed any area that its check covers, and a new candidate reopens only the checks that cover an area that it changed. With platforms, both go by the platforms where the area changed.
- A result on one platform never changes how its check stands on another.
- No edit to a check ever turns it from not passed to passed.
- A result stays with the candidate that the tester saw, even if a newer one was entered before it arrived.
- A pass never clears a failure on a newer candidate, or one that hadn't reached its tester's screen when he pressed it. It never clears someone else's unless he was shown that failure and confirmed.
- A pass never counts for an edit that arrived after its tester's tab showed the check, unless he made it there or confirmed it.
- A check's results count in the order that they were saved, whatever the clock says.
- Losing its platforms never turns a check's failing cell of History into a passed one.

What's saved:
- A result is never changed or removed, and no rename changes who it says recorded it. A mistake is corrected by recording another.
- A check is never erased, and a line of activity is never changed or removed.
- A candidate is never renamed or removed, and an area that's ticked on it is never unticked or narrowed.
- Every check covers at least one area, and an area that's in use is never removed.
- A platform is never renamed, and is never removed while a narrowed tick, a result or a check names it, even a dropped one.

Shipping:
- Only the release's manager can ship, and only once it has checks and every one has a standing pass, on each of its platforms if it has any. A check that she has dropped doesn't count.
- What ships is the newest candidate, and it's the one that the manager was looking at.
- Nothing about a release changes once it has shipped.
- A shelved release can be resumed or handed over, and takes no other changes.

Email:
- Entering a candidate never fails or waits because of mail, and a refused candidate sends none.
- An email lists only checks that its candidate reopened.
- An email about a release only goes to someone who is on its team, and isn't disabled, when it's sent.

## Other rules

Recording results:
- A browser tab keeps sending results to the candidate that it first showed, even after a reload, until its tester switches or enters a candidate there. He may also choose an older one.
- A failure needs a note, and a pass doesn't.
- A failing check goes on failing until it's passed, or until a candidate or an edit reopens it. A late failure on an older candidate blocks a pass on a newer one, if none of the check's areas changed between the two.
- Pass asks one question first, in two cases. It shows the tester, candidate and note of each open failure of someone else's that it would clear, and so leaves out one that a candidate or an edit has outdated, even if History still shows it. It shows the check's title, areas, platforms and steps if an edit from outside the tab has called for a new pass on that platform since the tab first showed the check, on its own screen, the checklist, History or Candidates.
- Confirming covers the check's edits so far, on all of its platforms, in that tab and through a reload. Cancelling, Escape or leaving the screen saves nothing.
- A pass that a failure or an edit overtook, even while its tester was being asked, is kept. He's told whose failure stands or why the pass doesn't count, and can pass it again.
- A failing check's row lists all of its open failures, beginning with the last to be recorded. Any other shows the last result on the newest candidate that has one, and a passed check leaves out those that an edit outdated.
- A result that arrives after shipping is refused, and its tester is told why. The manager isn't told, even of a failure.

Editing and dropping checks:
- An edit reopens the whole check if it changes the areas, takes a platform off or gives the check its first. So does a new title or new steps, unless the manager ticks "Wording only", which starts unticked and is noted in Activity. Otherwise an edit reopens just the platforms that it adds.
- What an edit reopens has its results outdated for good, though they stay listed, and it stays untested if it had none. Either way it needs a pass from a screen that had the edit, on the candidate that was newest at the edit or a later one. A failure that's saved after the edit counts whatever its screen showed.
- A reopened check's row names the first candidate since its newest result to change one of its present areas, and the preview and Candidates count that one as reopening it. If there's none, the row says who made the last edit.
- The manager can drop a check and restore it. A dropped check stays on the list, keeps its results and takes no new ones. If the check, its standing or its results have changed since she looked, she has to press again.

Candidates and History:
- If a candidate after the first has no ticks, the manager is told that it will reopen nothing, and asked first. Going back keeps what she typed, and it's what Enter and Escape do there.
- A ticked area changed on every platform, even those named later, unless its tick is narrowed to one or more. A tick that's narrowed to all of the present ones doesn't take in later ones. Any tick reopens the checks that cover it and have no platforms.
- On any candidate but the first, the manager can tick an area that she missed, or widen a tick, by one platform or to all. Once it's on all, it names none. History and Candidates then read as if it had always been so, and they follow edits to a check's areas too.
- An area that's named later is taken as unchanged by earlier candidates.
- The preview and Candidates count a reopened check once, and name its reopened platforms. The preview counts each platform's carried pass.
- History shows an edit from the candidate that was then the newest. A failing cell has the Failed mark if any of its open failures was recorded on that candidate.
- Beside Ship, and in its confirmation, the manager is told of each area that a candidate after the first changed and that no check covers, leaving out dropped checks. One that's covered, but not on a platform where it changed, is named once for each such platform, as "Cart on Web". A check with no platforms covers them all. She can still ship.

Platforms:
- Each platform that the manager ticks on a check stands on its own results. The check is failing if any platform is. Otherwise it needs repeating if any does, or else is untested if any is, or else is passed. The totals and shipping go by that.
- A result names the platform whose button was pressed, and is refused if the release doesn't have it. One for a platform that its check lacks when it arrives, or with none when the check has some, is kept, and its tester is told why it doesn't count. It never does, even if the check is given that platform later.
- There are two exceptions. A check with no platforms counts any failure. A failure with no platform counts on each that its check has when it arrives, and each needs its own pass. It's listed as outdated once it's outdated on all of them.
- A check that loses its last platform needs repeating if any of its results ever counted. History's earlier cells then read those results as if they had named no platform, except that a cell is failing if any of the lost platforms was failing there.
- The platform filter shows the checks that have that platform, with only its line and grouped by how they stand there, and also those that have none.
- Beside Ship, each platform's count is of the checks that have it and no standing pass there.
- A group of the checklist that has over 200 platform lines only draws the rows near the screen, so a phone's own Find misses the rest. Search checks finds them.

People:
- A check can be assigned to someone, but anyone on the team can record its result.
- A tester's "for you" count has each of his checks that's untested or needs repeating on any platform, even if it's failing on another, and even before the first candidate. He has no count while he's off the team or the release is shelved.
- The results of someone who has left the team still count, and their checks become anyone's. If they're put back, so are those checks, unless they've been edited meanwhile.
- A manager who hands a release over stays on as a tester. One who loses the role can only test, until an admin hands the release over.
- An admin can hand a release to any manager, or take it over and then ship it, whether or not its manager has left.
- A manager can disable any tester. That's the only way to stop someone on a shipped release's team from reading it. She can also withdraw a disabled person's unaccepted invitation, and inviting them again then makes a new account.

Names:
- A new name for a person, an area, a platform or a candidate is refused if it draws nothing, if it has a direction override, embedding or isolate, or if it reads as a teammate's or as another of its kind in the release. Capitals, extra spaces and characters that draw nothing or a blank don't tell two names apart. Nor do their gaps, if either has a character that may draw a blank or nothing, such as U+2800 or a thin space, or the order of their letters, if either has a direction mark that could reorder it.
- No rename, addition, hand-over or copy may give a team two namesakes, even if its release is shipped or shelved. So a release whose team has them from before can't be copied until they differ. A name is free again once its owner has changed it or left the team.
- Inviting someone again can rename them. An admin is only refused a teammate's name, but a manager is refused anybody's, since a narrower refusal would tell her of teams that she can't see.
- A result, an edit or a line of activity keeps the name that its author had at the time. Those from before names were saved with them keep the name that he had at that upgrade.

Releases:
- A new release can copy an earlier one's areas, platforms, team and checks, apart from dropped ones. Each check keeps its platforms, and areas and platforms keep names that would now be refused. It never copies results, and earlier edits ask nothing of it.
- A release has at most 60 areas, 8 platforms, 200 candidates and 1,000 checks, counting dropped ones.
- A target date that has passed is shown in red, and stops nothing.
- A click beside a form's dialog leaves it open. Cancel and Escape close it, and discard what was typed.

Email:
- Only entering a candidate sends testers an email, and it's of the checks that the preview counts as reopened. Each goes to its assigned tester. If it's anyone's, each reopened platform goes to whoever recorded the pass or failure that it was showing, even one that an edit had outdated.
- A person gets one email for the candidate, with all of theirs, or none if they have none. Nobody is emailed about a check that would go to the manager who entered it, or to someone who is disabled or has left the team.
- The subject reads "Shop 4.2: RC2 reopens 2 of your checks", and counts a check once. The text lists the checks in the order that they were added, with just that person's reopened platforms, as in "Checkout on iOS". It also has the areas that changed, any notes for testers, and a link to the checklist.
- A tab or a line break in a name or a title is a space, in the subject and in the text. Only the notes for testers keep their lines.
- An email tells of things as they were when its candidate was entered, even if it goes out after a retest, a rename or shipping.
- If the relay is down or refuses an email, it's tried about every ten minutes until it goes, through restarts. If the relay takes one and its confirmation is lost, as in a crash, it goes again, with the same Message-ID.
- A candidate that's entered while the site isn't set up to send mail never sends any, even once it is. Emails that were already waiting go then.
