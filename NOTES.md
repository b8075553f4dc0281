# Notes

## Open questions
- Should "for you" wait for the first candidate? Nobody can record a result before that, but the team is given its counts, as work to come.
- Should Pass ask about a failure that's no longer open, but that History still shows? If Una fails RC1 and RC2 reopens the check, Tom's late pass on RC1 takes one press, and turns RC1's column to Passed. It can't help the release ship.

## Rules that must always hold

Who may see and do what:
- A visitor sees nothing but the sign-in screens.
- Anyone can join, as a tester. They can't tell that a release exists until its manager puts them on its team.
- A tester sees the releases whose team they're on, and records passes and failures there, only under their own account.
- A manager can also start releases, invite and disable testers, and see people's email addresses.
- Each release has one manager. Only she changes its areas, platforms, checks, candidates and team. She can record results too.
- Only an admin enables an account.
- An admin can do what a manager can, gives out roles, and can read or hand over any release.

Passes:
- A pass carries forward only if no later candidate changed any area that its check covers. For a platform's pass, that means changed it on that platform.
- A new candidate reopens only the checks that cover an area that it changed, and only on the platforms where it changed.
- A result on one platform never changes how its check stands on another.
- No edit to a check ever turns it from not passed to passed.
- A result stays with the candidate that the tester saw, even if a newer one was entered before it arrived.
- A pass never clears a failure that hadn't reached its tester's screen when he pressed it.
- A pass never clears someone else's failure unless its tester was shown that failure and confirmed.
- A pass never counts for an edit that arrived after its tester's tab showed the check, unless he made it there or confirmed it.
- A pass on an older candidate never clears a failure on a newer one.
- A check's results count in the order that they were saved, whatever the clock says.
- Losing its platforms never turns a check's failing column of History into a passed one.
- A result is never changed or removed. A mistake is corrected by recording another.
- No rename changes who a result says recorded it.
- A candidate is never renamed or removed, and an area that's ticked on it is never unticked or narrowed.
- Every check covers at least one area, and an area that's in use is never removed.
- A platform is never renamed, and is never removed while a check, a narrowed tick or a result names it.

Shipping:
- Only the release's manager can ship, and only once every check has a standing pass, on each of its platforms if it has any. A check that she has dropped doesn't count.
- What ships is the newest candidate, and it's the one that the manager was looking at.
- A release with no checks can't ship.
- Nothing about a release changes once it has shipped.
- A shelved release can be resumed or handed over, and takes no other changes.

Email:
- Entering a candidate never fails or waits because of mail, and a refused candidate sends none.
- An email lists only checks that its candidate reopened.
- An email about a release only goes to someone who is on its team, and isn't disabled, when it's sent.

## Other rules
- A browser tab keeps sending results to the candidate that it first showed, even after a reload, until its tester switches or enters a candidate there. A tester may also choose an older one.
- A failure needs a note, and a pass doesn't.
- A failing check goes on failing until it's passed. If a candidate changes one of its areas, or an edit reopens it, it needs repeating instead.
- Changing a check's areas reopens it. So does changing its title or steps, unless the manager ticks "Wording only", which starts unticked and is noted in Activity. Changing its tester reopens nothing, and a check with no results stays untested.
- Such an edit outdates all of the check's results for good, and they stay listed. It then needs a pass from a screen that had the edit when Pass was pressed, on the candidate that was newest at the edit or a later one. That goes for an untested check too. Any other pass is kept but doesn't count, and its tester is told why. A failure that's saved after the edit counts as usual, whatever its screen showed.
- The row of a check that edits reopened says who made the last one. But if a candidate since its newest result changed one of its present areas, the row names that candidate, and the preview and the Candidates screen count it as reopening the check.
- History shows an edit from the candidate that was then the newest. Earlier columns take no account of its call for a new pass.
- A failing column of History has the Failed mark if any of its open failures was recorded on that candidate.
- A late failure on an older candidate blocks a pass on a newer one, if none of the check's areas changed between the two.
- An area that's named later is taken as unchanged by earlier candidates.
- If several candidates changed a check's areas since it was last tested, the first is the one that reopened it.
- Pass asks first if it would clear someone else's open failure, and shows each with its tester, candidate and note. Cancelling, Escape or leaving the screen saves nothing. It doesn't ask about a failure that it would leave standing, or one that a candidate or an edit has outdated.
- Pass also asks if an edit from outside the tab has called for a new pass on that platform since the tab first showed the check, and shows its title, areas, platforms and steps. That's one question with any failures. Confirming it covers the check's edits so far, on all of its platforms, in that tab.
- A tab has shown a check once it has been on the check's screen, or has listed the check on the checklist, History or Candidates. It remembers that through a reload.
- A pass that a failure overtook, even while its tester was being asked, is saved, the check goes on failing, and its tester is told whose failure stands. Passing it again clears that.
- A failing check shows its open failure that was recorded last, and its row lists the other open ones, since Pass clears them too. Any other check shows the last result on the newest candidate that has one, and a passed check leaves out those that an edit outdated.
- If a candidate after the first has no ticks, the manager is told that it will reopen nothing, and asked first. Going back keeps what she typed, and it's what Enter and Escape do there.
- The manager can tick an area that she missed on any candidate but the first. The History and Candidates screens then read as if it had always been ticked, and they follow edits to a check's areas too.
- The manager can drop a check and restore it. A dropped check stays on the list, keeps its results and takes no new ones. If the check, its standing or its results have changed since she looked, she has to press again.
- A check can be assigned to someone, but anyone on the team can record its result.
- The results of someone who has left the team still count, and their checks become anyone's. If they're put back, so are those checks, unless they've been edited meanwhile.
- A result, an edit or a line of activity keeps the name that its author had at the time. Those from before names were saved with them keep the name that he had at that upgrade.
- A rename, or an addition to a team, is refused if two teammates' names would then read the same, compared as areas' names are. That covers shipped and shelved releases, a hand-over, and inviting someone again under a new name. Namesakes who were already on a team stay, but it can't be copied until they differ. A name is free again once its owner has changed it or left the team.
- A manager who invites someone again can't change their name to one that anybody else has, since a narrower refusal would tell her of teams that she can't see. An admin is only refused a teammate's name.
- A manager who hands a release over stays on as a tester. One who loses the role can only test, until an admin hands the release over.
- An admin can hand a release to any manager, or take it over and then ship it, whether or not its manager has left.
- A manager can disable any tester. That's the only way to stop someone on a shipped release's team from reading it. She can also withdraw a disabled person's unaccepted invitation, and inviting them again then makes a new account.
- Beside Ship, and in its confirmation, the manager is told of each area that a candidate after the first changed and that no check covers, leaving out dropped checks. One that's covered, but not on a platform where it changed, is named once for each such platform, as "Cart on Web". A check with no platforms covers them all. That doesn't stop her shipping.
- A result that arrives after shipping is refused, and its tester is told that the release has shipped. The manager isn't told, even of a failure.
- A new release can copy an earlier one's areas, platforms, team and checks, apart from dropped ones. Each check keeps its platforms. It never copies results, and earlier edits ask nothing of it.
- A new name for an area, a platform or a candidate is refused if it reads as another of the release's does, whatever their capitals, extra spaces, or characters that draw nothing or a blank.
- If either of two names has a character that may draw either a blank or nothing, such as U+2800 or a thin space, their gaps don't tell them apart. If either has a direction mark that could reorder it, nor does the order of their letters.
- A new name for a person, an area, a platform or a candidate is also refused if it draws nothing, or if it has a direction override, embedding or isolate. Names that are already saved stay as they are, and a copy of a release keeps its areas' and platforms'.
- A release has at most 60 areas, 8 platforms, 200 candidates and 1,000 checks, counting dropped ones. There's no limit on results or releases.
- A click beside a form's dialog leaves it open. Cancel and Escape close it, and discard what was typed.
- A target date that has passed is shown in red, and stops nothing.

Platforms:
- The manager ticks the platforms that a check must pass on. Each then stands by the rules above, on its own results, and is untested without any. The check is failing if any platform is. Otherwise it needs repeating if any does, or else is untested if any is, or else is passed. The totals and shipping go by that.
- A tester's "for you" count has each of his checks that's untested or needs repeating on any platform, even if it's failing on another. He has no count while he's off the team or the release is shelved.
- A ticked area changed on every platform, even those named later, unless its tick is narrowed to one or more. A tick that's narrowed to all of the present ones doesn't take in later ones. Any tick reopens the checks that cover it and have no platforms.
- A missed area can be added on one platform or on all. A narrowed tick can be widened by a platform or to all, and then reads as if it had always been so. Once it's on all, it names none.
- Adding a platform to a check that has some is a reopening edit for that platform alone. Taking one off, or giving a check its first, is one for the whole check. "Wording only" excuses neither.
- A result names the platform whose button was pressed, and is refused if the release doesn't have it. One for a platform that its check lacks when it arrives, or with none when the check has some, is kept and its tester is told why it doesn't count. It never does, so it leaves a platform untested even if the check is given that platform later.
- There are two exceptions. A check with no platforms counts any failure. A failure with no platform counts on each that its check has when it arrives, and each needs its own pass. It's listed as outdated once it's outdated on all of them.
- A check that loses its last platform needs repeating if any of its results ever counted. History's earlier columns then read those results as if they had named no platform, except that a column is failing if any of the lost platforms was failing there.
- The platform filter shows the checks that have that platform, with only its line and grouped by how they stand there, and also those that have none.
- Beside Ship, each platform's count is of the checks that have it and no standing pass there. Checks with no platforms aren't in those counts.
- The preview and Candidates count a reopened check once, and name its reopened platforms. The preview counts each platform's carried pass.
- A group of the checklist that has over 200 platform lines only draws the rows near the screen, so a phone's own Find misses the rest. Search checks finds them.
- A dropped check still keeps its platforms from being removed.
- A release with no platforms mentions them only under Setup.

Email:
- Entering a candidate emails the checks that it reopens, as the preview counts them. Each goes to its assigned tester. If it's anyone's, each reopened platform goes to whoever recorded the pass or failure that it was showing. That includes one that an edit had already outdated.
- A person gets one email for the candidate, with all of theirs. Someone with none gets no email, and nor does the manager who entered it.
- If a check would go to that manager, or to someone who is disabled or has left the team, nobody is emailed about it. But a check that's assigned to someone who has left is anyone's.
- The subject reads "Shop 4.2: RC2 reopens 2 of your checks", and counts a check once.
- The text lists the checks in the order that they were added, with just that person's reopened platforms, as in "Checkout on iOS". It also has the areas that changed, any notes for testers, and a link to the checklist.
- A tab or a line break in a name or a title is a space, in the subject and in the text. Only the notes for testers keep their lines.
- An email tells of things as they were when its candidate was entered, even if it goes out after a retest, a rename or shipping. An edit, a missed area or a widened tick sends nothing.
- If the relay is down or refuses an email, it's tried about every ten minutes until it goes, however long that takes and through restarts. If the relay takes one and its confirmation is lost, as in a crash, it goes again, with the same Message-ID.
- A candidate that's entered while the site isn't set up to send mail never sends any, even once it is. Emails that were already waiting go then.
