# Reviews

## 2027-01-08, of commit 8486879
One small bug was found. Nothing that I tried gave a wrong verdict, lost saved data or let an outsider in.

### What I tried
All of it was on the built server, by direct calls and in Chromium.
- **The answer.** On 25 random plans, the page's verdicts, shortfalls, cutoff, "ran out" and "What if?" matched a separate model.
- **The server.** A stranger and an admin from outside, twelve commits at once, twelve "Propose again" at once, a kill and restart, a commit pressed while the server was down, and an upgrade from 26942ab.
- **The page.** Double presses, slow and offline tabs, and someone else's change during a drag, an open form or a confirmation.
- **Input.** Blank and look-alike names, days such as "1,5", "0.25" and "1e1" in English and German, and extreme dates.
- **Size.** A list of 200 items with the longest text (1.8 MB) was committed in 0.05 s. The page drew 200 chained items in about 2 s, and followed a change in 0.4 s.

I didn't try setting the server's clock back.

### Bugs
**1. "Propose an item" drops the days that were typed for a specialty that's then removed.**
- **Input.** Cy gives 6 Frontend days. Bo presses "Propose an item", and types the title Logo, Design 2 and Frontend 1. Ann removes Design. Bo presses "Propose".
- **Right answer.** His field stays, as "Removed specialty" with 2, and he can only save once it has no days. NOTES.md says so of a field of an item's estimate, and the Estimate dialog does it.
- **What it did.** The field vanished, and the first press saved Logo with Frontend 1 alone. Logo was then "Taken", under "Everything that's estimated fits". The only sign was a notice that doesn't name Design: "This page has changed, and your text may not have been saved. You had typed: “2”".

### For the owner to decide
I saw each of these. They follow the rules as written, but could hurt someone. The worst is first.
1. **When an item and its prerequisite both come back, the item no longer waits.** Sprint 1 took Ledger (Backend 6) and Gift screen (Frontend 4), which came after it. Both were proposed again, Gift screen first. With 2 Backend and 6 Frontend days, sprint 2 committed Gift screen and skipped Ledger, with no warning. That's the harm that the last ticket describes. Should the link come back when both do?
2. **An item that lost a removed specialty's days looks cheap.** This is the open question in NOTES.md. Logo (Design 5, Frontend 1) came back with Frontend 1 alone, though the team had added Design again, and was committed on one day. Only whoever pressed the button is warned, and not the product owner. Should the plan mark it?
3. **An author can get round a hold.** Ann put Bo's Ledger on hold. Bo withdrew it and proposed it again from an earlier sprint, and it was back at the end of the list, with its estimate and no hold. Should only the product owner withdraw an item that's on hold?
4. **A title is all that says whether an item is back.** Once a returned Ledger was reworded to "Ledger (rest)", a second press added another copy with the full estimate, and what came after it waited for both. And of two different items called "Migration" that one sprint took, the second was refused as "already in the list", so what came after it didn't wait. Should the app remember which item has come back?
5. **After a commit, an open page refuses the first save of days.** Bo had the plan open, with nothing typed. Twenty seconds after Ann's commit he typed 5 and saved, and got "That wasn't saved, because this has changed since you opened it." A second press works. Should it say that the sprint has changed, or not stop him at all?

These also behave as README.md and NOTES.md say, and the owner has already accepted them:
- Someone who left under an earlier release can rejoin by their old link, and the days of someone whom it disabled can still be committed.
- An admin who is in a team can disable its product owner, take over and delete it.
- An author can reword a highly ranked item into different work, which keeps its rank and estimate.
- Two sprints with the same dates can each commit the same person's ten days.

## 2027-01-08, a second review, of commit b4e49b1
One small bug was found, in how a bar is drawn. No verdict or figure that I saw was wrong, and no outsider got in. The code is as it was for the review above, so its findings still stand.

### What I tried
I looked where that review didn't. The clock and the break were scenes, and the rest was on the built server, by direct calls and in Chromium.
- **Accounts.** Joining with an invited address, inviting a taken one, staff inviting an admin again, a reset link and a session after disabling, a session that ends under a dialog, Back after signing out or being removed, and 1,200 invitations.
- **Time.** The clock set back two days with a restart, after which new and returned items still went last and the 21st commit was refused. Also a team that comes back from a break, and browsers in five languages and time zones.
- **Storage and mail.** A second server on one folder, a missing folder, and a journal that was empty, had one bit changed or was cut short. It refused to start on all but the last, where it logged a warning and served what was left. Codes that waited on a silent mail relay went out after a restart.
- **The page.** Ranking by keys and by touch, dragging and typing inside a row's dialog, and eight tabs. A move, a commit, a handover or a new specialty under an open form. Clashing estimates, HTML in titles and names, odd addresses, 30 committed sprints sorted by days, and five screens on a phone.
- **Size.** 50 members gave their days at once, and 210 proposals at once left exactly 200 items. With 12 specialties, ten prerequisites on all but the first ten items, and the longest titles, notes and people's names (1.2 MB), the page committed the plan in 1.2 s.

I didn't try a backup and restore, or any browser but Chromium.

### Bugs
**1. A specialty's bar is blank, and the wrong length, when its items are small beside its days.**
- **Input.** Eight people each give 10 QA days, and 100 items each need QA 0.5. Open the plan in a window 1,280 pixels wide.
- **Right answer.** The QA bar is colored for 50 of its 80 days, which is 62.5% of it, as the figures beside it say.
- **What it did.** None of the bar was colored. About 76% of it was the card's own white, so all that showed was a gray stub at the right, shorter than the 30 days that were left. The figures and verdicts were right.

### For the owner to decide
I saw each of these. None breaks a written rule, but each could hurt someone. The worst is first.
1. **One Backspace too many removes a saved prerequisite.** Gift was waiting for Ledger, which was skipped. Bo opened its "Prerequisites", typed "ref" in the search, and pressed Backspace four times. Ledger's chip went, with no question or visible message, and on the plan Gift was taken in place of another item. Holding the key down does no harm. Should it ask first, or offer an undo?
2. **A click beside "Propose work" throws away all that was typed.** Bo typed a title, 440 characters of notes and an estimate, and clicked outside the dialog. It closed with no notice, and was empty when he opened it again. Should it stay open, or keep the text?
3. **Nothing says that a sprint is over until the commit.** A week after sprint 1 had ended, the plan showed its dates with no warning, took Bo's days, and said "Waiting for days from Cy". Only Ann's last press of "Commit" was refused. Setting new dates then cleared the days, so the team has to enter them twice. Should the plan warn first?
4. **Two members with one name can't be told apart, except by their days.** Someone who had the link joined as a second "Bo". The Team screen listed both alike, and asked only "Make Bo the product owner?" Ann chose the wrong one, who then deleted the team. Should the product owner see something more, such as when each joined?
5. **Some refusals speak of a change that wasn't made.** Bo was typing an estimate when Cy added a specialty, and his first save got "this has changed since you opened it". And when someone proposed an item with no estimate, the commit dialog said "The estimates have changed". Nothing was lost. Should they say what did change?
