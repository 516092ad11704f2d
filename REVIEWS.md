# Reviews

## 2027-01-08, of commit 8486879
One small bug was found. Nothing that I tried gave a wrong verdict, lost saved data or let an outsider in.

### What I tried
All of it was on the built server, by direct calls and in Chromium.
- **The answer.** On 25 random plans, the page's verdicts, shortfalls, cutoff, "ran out" and "What if?" matched a separate model.
- **The server.** A stranger and an admin from outside, twelve commits at once, twelve "Propose again" at once, a kill and restart, a commit pressed while the server was down, and an upgrade from 26942ab.
- **The page.** Double presses, slow and offline tabs, and someone else's change during a drag, an open form or a confirmation.
- **Input.** Blank and look-alike names, days such as "1,5", "0.25" and "1e1" in English and German, and extreme dates.
- **Size.** A list of 200 items with the longest text (1.8 MB) was committed in 0.05 s. The page drew 200 chained items in about 2 s, and followed a change in 0.4 s.

I didn't try setting the server's clock back.

### Bugs
**1. "Propose an item" drops the days that were typed for a specialty that's then removed.**
- **Input.** Cy gives 6 Frontend days. Bo presses "Propose an item", and types the title Logo, Design 2 and Frontend 1. Ann removes Design. Bo presses "Propose".
- **Right answer.** His field stays, as "Removed specialty" with 2, and he can only save once it has no days. NOTES.md says so of a field of an item's estimate, and the Estimate dialog does it.
- **What it did.** The field vanished, and the first press saved Logo with Frontend 1 alone. Logo was then "Taken", under "Everything that's estimated fits". The only sign was a notice that doesn't name Design: "This page has changed, and your text may not have been saved. You had typed: “2”".

### For the owner to decide
I saw each of these. They follow the rules as written, but could hurt someone. The worst is first.
1. **When an item and its prerequisite both come back, the item no longer waits.** Sprint 1 took Ledger (Backend 6) and Gift screen (Frontend 4), which came after it. Both were proposed again, Gift screen first. With 2 Backend and 6 Frontend days, sprint 2 committed Gift screen and skipped Ledger, with no warning. That's the harm that the last ticket describes. Should the link come back when both do?
2. **An item that lost a removed specialty's days looks cheap.** This is the open question in NOTES.md. Logo (Design 5, Frontend 1) came back with Frontend 1 alone, though the team had added Design again, and was committed on one day. Only whoever pressed the button is warned, and not the product owner. Should the plan mark it?
3. **An author can get round a hold.** Ann put Bo's Ledger on hold. Bo withdrew it and proposed it again from an earlier sprint, and it was back at the end of the list, with its estimate and no hold. Should only the product owner withdraw an item that's on hold?
4. **A title is all that says whether an item is back.** Once a returned Ledger was reworded to "Ledger (rest)", a second press added another copy with the full estimate, and what came after it waited for both. And of two different items called "Migration" that one sprint took, the second was refused as "already in the list", so what came after it didn't wait. Should the app remember which item has come back?
5. **After a commit, an open page refuses the first save of days.** Bo had the plan open, with nothing typed. Twenty seconds after Ann's commit he typed 5 and saved, and got "That wasn't saved, because this has changed since you opened it." A second press works. Should it say that the sprint has changed, or not stop him at all?

These also behave as README.md and NOTES.md say, and the owner has already accepted them:
- Someone who left under an earlier release can rejoin by their old link, and the days of someone whom it disabled can still be committed.
- An admin who is in a team can disable its product owner, take over and delete it.
- An author can reword a highly ranked item into different work, which keeps its rank and estimate.
- Two sprints with the same dates can each commit the same person's ten days.
