# Reviews

## 2027-01-08, of 8e865e1

I ran the built server with a real mail relay, and its page in Chromium. In each case, Mia manages a release, and Tom and Una are on its team.

### Bugs

**1. A pass of a check's old steps counts for its new steps, and the release ships.**
- Input: Checkout is untested on RC1, and its steps are "Pay by card." Tom opens it, reads them, and goes back to the checklist. While he tests, Mia changes the steps to "Pay by gift card, then by PayPal.", without "Wording only". A few seconds later he presses "Pass on RC1" on its row.
- Right answer: his pass is kept but doesn't count, he's told why, and shipping is refused. NOTES.md says that an edited check "needs a pass from a screen that showed the edited check", and "That goes for an untested check too". His tab only ever showed the old steps. Its text was exactly the same before and after the edit.
- What it did: it said "You passed “Checkout” on RC1.", the check was passed, and RC1 shipped. The same happens on RC2 if RC2 had reopened the check before Tom read it.

**2. An admin who has left a team is still told that its checks are for him.** This one is minor.
- Input: Mia puts an admin on the team, assigns him Checkout, enters RC1, and takes him off the team. He opens Releases.
- Right answer: no "for you" count. NOTES.md says that a leaver's checks become anyone's, and he can't record a result there.
- What it did: the release's card said "1 for you", while "Assigned to me" on its checklist said "No checks match."

### For the owner to decide
I saw each of these. They follow NOTES.md, or it doesn't say, but they could hurt someone.
1. **Should a pass clear a failure that was scrolled out of sight?** On a phone, Tom is at the Pass button under 30 lines of steps. Una fails the check with "Charged twice". No sign of that is in his view, and his pass clears it, with no warning to him. The row does then say "cleared without a fix".
2. **Should someone be told when a reopened check's email goes to nobody?** Tom is disabled but still on the team, and a candidate reopens a check that's assigned to him and that Una passed. Nobody is emailed, and the check still reads as his. Nor is Mia told when a site with incomplete mail settings sends nothing. She may have stopped messaging testers by hand.
3. **Should a check that a missed area reopened ever be emailed?** Mia adds Search to RC2 as a missed area, and then RC3 changes Search too. Neither sends an email, since the check was already waiting by RC3.
4. **Should "for you" agree with the email?** A check that's anyone's is emailed to Tom as one of "your checks", but only assigned checks are in his count. The count also goes on including a shelved release's checks, which he can't test.
5. **Should the checklist hold still under the pointer?** Tom points at Pass on Refunds, and Una passes the check above it, so the rows move up. A click in the next 0.3 s is dropped, but one after 0.7 s passed Filters. He can only take that back by recording a failure.
6. **Should Mia hear of a failure that arrives just after shipping?** It's refused, as was decided, and leaves no trace in Activity.

### What I tried, and found right
- 1,500 random results, edits, missed areas and candidates, with late results and stale screens, against a model that I wrote from NOTES.md. It compared each platform's status and History's newest column. For 207 candidates it also compared the preview and the warning beside Ship, in Chromium, and the emails.
- Mail: odd text in every field, odd addresses, an outage with a kill, and 30 refused emails ahead of a good one. They held up nothing, and all went once the relay took them.
- Strangers, visitors and outranked managers; shipping, failing and entering a candidate at once; restarts; and a second server on the same data.
- Double clicks, saving an unchanged edit, the email's link while signed out, and changing a check while a note is being typed.
- 1,000 checks on 8 platforms with 199 candidates, where the slowest screen opened in 2.1 s, and a list of 50 copies of that checklist. One check with 6,400 of the longest failures still answered in 0.5 s. I didn't reach the 16,000 at which README.md says that it runs out of room.
