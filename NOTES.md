# Notes

## Open questions
The brief doesn't settle these. Each says what the app does today.

- **Should a late failure on an older candidate block a pass on a newer one?** It does if none of the check's areas changed between the two, since the fault should then be in both builds. Passing the check again clears it.
- **Should editing a check throw away its results?** It doesn't. A check is judged by the areas that it covers now, so adding an area can reopen it, and removing one can bring a pass back. The team sees each edit under Activity.
- **Is "the manager" a role or a person?** A person: each release has one manager, and no other manager or admin can ship it. An admin can hand it to another manager or take it over, for when its manager has left.
- **What happens to a result that arrives after shipping?** It's refused, and the tester is told that the release has shipped.

## Rules that must always hold

Who may see and do what:
- A visitor sees nothing but the sign-in screens.
- Anyone can join, as a tester. They can't tell that a release exists until its manager puts them on its team.
- A tester sees the releases whose team they're on, and records passes and failures there, only in their own name.
- A manager can also start releases, invite and disable testers, and see people's email addresses.
- Only a release's own manager changes its areas, checks, candidates and team. She can record results too.
- An admin can do what a manager can, gives out roles, and can read or hand over any release.

Passes:
- A pass carries forward only if no later candidate changed any area that its check covers.
- A new candidate reopens only the checks that cover an area that it changed.
- A result stays with the candidate that the tester saw, even if a newer one was entered before it arrived.
- A pass on an older candidate never clears a failure on a newer one.
- A result is never changed or removed. A mistake is corrected by recording another.
- A candidate is never renamed or removed, and an area that's ticked on it is never unticked.
- Every check covers at least one area, and an area that's in use is never removed.

Shipping:
- Only the release's manager can ship, and only once every check has a standing pass.
- What ships is the newest candidate, and it's the one that the manager was looking at.
- A release with no checks can't ship.
- Nothing about a release changes once it has shipped.
