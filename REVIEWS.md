# Reviews

## 2027-01-08, of 8e865e1

I ran the built server with a real mail relay, and its page in Chromium. In each case, Mia manages a release, and Tom and Una are on its team.

### Bugs

**1. A pass of a check's old steps counts for its new steps, and the release ships.**
- Input: Checkout is untested on RC1, and its steps are "Pay by card." Tom opens it, reads them, and goes back to the checklist. While he tests, Mia changes the steps to "Pay by gift card, then by PayPal.", without "Wording only". A few seconds later he presses "Pass on RC1" on its row.
- Right answer: his pass is kept but doesn't count, he's told why, and shipping is refused. NOTES.md says that an edited check "needs a pass from a screen that showed the edited check", and "That goes for an untested check too". His tab only ever showed the old steps. Its text was exactly the same before and after the edit.
- What it did: it said "You passed “Checkout” on RC1.", the check was passed, and RC1 shipped. The same happens on RC2 if RC2 had reopened the check before Tom read it.

**2. An admin who has left a team is still told that its checks are for him.** This one is minor.
- Input: Mia puts an admin on the team, assigns him Checkout, enters RC1, and takes him off the team. He opens Releases.
- Right answer: no "for you" count. NOTES.md says that a leaver's checks become anyone's, and he can't record a result there.
- What it did: the release's card said "1 for you", while "Assigned to me" on its checklist said "No checks match."

### For the owner to decide
I saw each of these. They follow NOTES.md, or it doesn't say, but they could hurt someone.
1. **Should a pass clear a failure that was scrolled out of sight?** On a phone, Tom is at the Pass button under 30 lines of steps. Una fails the check with "Charged twice". No sign of that is in his view, and his pass clears it, with no warning to him. The row does then say "cleared without a fix".
2. **Should someone be told when a reopened check's email goes to nobody?** Tom is disabled but still on the team, and a candidate reopens a check that's assigned to him and that Una passed. Nobody is emailed, and the check still reads as his. Nor is Mia told when a site with incomplete mail settings sends nothing. She may have stopped messaging testers by hand.
3. **Should a check that a missed area reopened ever be emailed?** Mia adds Search to RC2 as a missed area, and then RC3 changes Search too. Neither sends an email, since the check was already waiting by RC3.
4. **Should "for you" agree with the email?** A check that's anyone's is emailed to Tom as one of "your checks", but only assigned checks are in his count. The count also goes on including a shelved release's checks, which he can't test.
5. **Should the checklist hold still under the pointer?** Tom points at Pass on Refunds, and Una passes the check above it, so the rows move up. A click in the next 0.3 s is dropped, but one after 0.7 s passed Filters. He can only take that back by recording a failure.
6. **Should Mia hear of a failure that arrives just after shipping?** It's refused, as was decided, and leaves no trace in Activity.

### What I tried, and found right
- 1,500 random results, edits, missed areas and candidates, with late results and stale screens, against a model that I wrote from NOTES.md. It compared each platform's status and History's newest column. For 207 candidates it also compared the preview and the warning beside Ship, in Chromium, and the emails.
- Mail: odd text in every field, odd addresses, an outage with a kill, and 30 refused emails ahead of a good one. They held up nothing, and all went once the relay took them.
- Strangers, visitors and outranked managers; shipping, failing and entering a candidate at once; restarts; and a second server on the same data.
- Double clicks, saving an unchanged edit, the email's link while signed out, and changing a check while a note is being typed.
- 1,000 checks on 8 platforms with 199 candidates, where the slowest screen opened in 2.1 s, and a list of 50 copies of that checklist. One check with 6,400 of the longest failures still answered in 0.5 s. I didn't reach the 16,000 at which README.md says that it runs out of room.

## 2027-01-08, a second review, of 334a914

The code is the same as in the review above, so its two bugs are still open. I looked where it didn't, with the built server, a real mail relay and Chromium, and the same people.

### Bug

**1. With an invisible character, a tester can take the manager's name, and his results then read as hers.**
- Input: Una fails Checkout on RC1 with "Charged twice". Under Your account, Tom changes his name to "Mia" followed by U+FFFC, which Chromium doesn't draw. He passes Checkout, and changes his name back to Tom.
- Right answer: the rename is refused, as it is with the invisible U+200B. NOTES.md refuses one "if two teammates' names would then read the same, compared as areas' names are", and those are the same "whatever their capitals, extra spaces or invisible characters".
- What it did: it took the name. The row says "Mia passed it on RC1. Una failed it on RC1, and that was cleared without a fix.", and the name looks just as it does on Mia's own passes. Activity credits "Mia" too, and doesn't list his renames. RC1 then shipped.
- These were taken too, and read as "Mia": "Mia" followed by the blank U+2800, "aiM" between U+202E and U+202C, and "Mia" with the Cyrillic U+0456 for its i. NOTES.md doesn't mention look-alike letters.
- With U+FFFC, a release also took a second "Cart", "iOS" and "RC2". Mia ticked that Cart on a candidate, and Checkout's pass carried forward. She was warned beside Ship that no check covers Cart.

### For the owner to decide
I saw each of these. They follow NOTES.md, or it doesn't say, but they could hurt someone.
1. **Should a new tab begin on the candidate that its tester came from?** RC2's email tells Tom to repeat Refunds with "Build 812". RC3 changes Payments again, and so sends nothing. The link in his only email then offers "Pass on RC3", with no notice that he was sent for RC2. Likewise, when his tab was held on RC1 and he Ctrl-clicked a check to read its steps, the new tab offered "Pass on RC2". The button names the candidate, but one press would credit a build that he hasn't tested.
2. **Should Mia confirm a candidate that has no ticks?** The form opens in Name. She types a name and presses Enter, meaning to tick areas next. The candidate is entered for good, every pass carries, and it's "ready to ship". She can add missed areas, but those email nobody, and she can't add the notes for testers.
3. **Should Mia be told that a missed area will clear a failure?** Una passes Filters on RC2, and Tom then fails it on RC1, which blocks shipping. Mia adds Search to RC2, and is only warned that earlier passes "will no longer stand". Filters becomes passed, its row no longer mentions the failure, and RC2 ships.
4. **Should a reopened check show the failure that it had?** Una fails Checkout, and Tom's pass arrives without his having seen that, so it goes on failing. RC2 changes Cart. The row now says "Reopened by RC2, which changed Cart. Tom passed it on RC1.", without her note, so whoever repeats it isn't told what to look for.
5. **Should a check's results be limited, so that its release stays readable?** README.md says that a check runs out of room at about 16,000 of the longest results, and the 16,061st was indeed refused. But between 10,000 and 11,000 open failures, the checklist, History, Candidates and the check's own screen stopped loading. They say "Something went wrong.", and Ship and Drop are on those screens. Releases still opened, and a pass and a drop by direct calls brought back all but the check's own screen. It takes a teammate with a script.
6. **Should the list keep its place as a group shrinks to 200 platform lines?** With 67 untested checks on 3 platforms, Tom is looking at checks 26 to 29. Una passes check 67, and he's now looking at 33 to 36, with other checks' Pass buttons in front of him. With 60 or 80 checks, nothing moved. This is a larger case of question 5 in the review above.

### What I tried, and found right
- A result on its way while the release is shipped or shelved, the check is dropped or given a platform, or its tester is taken off the team. From the row, the dialog and the check's screen, he was told what became of it, and a refused note was still there to copy.
- Outages of 10 to 40 s with results or a candidate waiting, ten tabs at once, two releases in one tab, signing in again, another account in the same browser, and being disabled with a screen open.
- Invitations: inviting again, a manager against an invited admin, joining with an invited address, and a disabled person's link. Also ADMIN_EMAIL set to a tester's address, and eleven mail settings, most of them wrong or incomplete.
- Edits from two tabs, copies, handing over, History's search, another release's cursor in Activity, target dates in far time zones, and the largest menus on a phone. Scrolling and printing a long checklist reached every row.
- A store that was cut short, changed by one bit or missing a file. The server refused to start, and said why.
- 150 shipped releases with 90,000 results in all. The list of releases answered in 0.2 s, and a pass took no longer with six tabs following that list.
