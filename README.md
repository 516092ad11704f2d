# Where the Sprint Ends

A planning list that draws a cutoff through ranked work, and names the specialty that ran out. It's a web page and its server, written in Stet.

Members enter their specialty and the days that they can give, and estimate each item by specialty. The product owner drags the items into order. The app takes each one that still fits, and shows what every skipped one is short of, on everyone's screen as they work. An item waits if something that it comes after isn't taken above it, and the product owner can put one on hold. Anyone can ask what more or fewer days would change. When the product owner commits the plan, it's kept as it was, and the next sprint opens. Work that wasn't finished can be proposed again, with its old estimate, and what came after it waits for it again.

    stet run --watch    # serves it at http://127.0.0.1:8081, and prints any mail
    stet test           # with --scripts, also runs the built server
    stet prove

Create an account with the code that's printed, start a team, and send the others its link from the Team screen. It needs Node 22.15 or later, and the tests need Chromium and Python 3.

## What's proved
Each proof is about calls that return, and takes Stet's store and sign-in on trust.

**The answer**
- An item is on hold if it has a hold, or else not estimated if it needs no days, or else waiting if any of its prerequisites wasn't taken above it. Any other is taken exactly when all of it fits in what the items taken above it have left. A skipped or waiting item has each specialty that's short, with the exact days.
- No item is taken while it's on hold, or unless each of its prerequisites is taken above it.
- The prerequisites that are worked out for a row are exactly its own, in rank order, and a waiting row waits for just those that weren't taken above it. Marking those that are ranked below it is only tested.
- The chosen items never need more days of a specialty than its people have given.
- The cutoff falls just after the last taken item, or at the top if there's none.
- The specialties that "ran out" are exactly those of the team that some item needed more of than was left, leaving out items that are on hold, in the order in which that happened. Each has the right count of items that it holds back. The order of two that ran out on the same item is only tested.

**The plan and its commit**
- The plan has exactly the team's saved sprint, specialties, days and items, with their prerequisites and holds. Ranked items are in the product owner's order, and new ones follow in the order of their ids. People's names, and that ids go from oldest to newest, are only tested.
- A move puts the item where it was asked to, loses none, and leaves the others in order. The product owner's move is only refused if either item has gone, or they're the same one.
- A commit only succeeds if the plan that was shown matches the saved rows and their revision. It saves that plan, with the answer above. Its check accepts a matching plan, unless the dates have passed or nothing fits. The limit on commits refuses one just when the account has 20 that are under 24 hours old. That every other refusal comes first is only tested.
- No mutation lowers a revision. That every change to an item, its prerequisites, its hold or someone's days raises it, which is how a change that was undone stops a commit, is only tested.

**Proposing an item again**
- It only succeeds for an item that the sprint took, and while no listed item has its title.
- The item comes back with the sprint's title, notes and estimate, less the days of any specialty that has been removed. It has no prerequisites or hold, and whoever proposed it again is its author.
- Each item that had it as its own prerequisite in that sprint, and is still in the list, gains it as a prerequisite and is otherwise as it was. No other item changes, and nor does the saved ranking or any committed sprint.
- That a valid request is accepted, that the item goes last, that a refusal changes nothing, and what the messages say are only tested.

**Disabled accounts**
- Disabling an account clears its days in every team, and changes nothing else that a team has saved. Enabling it changes none of that. No other code can disable one. That days which were already on their way are refused is only tested.

**Every mutation**

These are also checked whenever a change is saved.
- Only the product owner changes the ranking, puts an item on hold or releases it, commits, or changes the sprint's dates. A committed plan never changes, and only goes with its team.
- A new commit has the team's saved sprint, specialties, days, estimates, prerequisites, holds and order. Just the taken items leave the list and the others' prerequisites, everyone's days are cleared, and the sprint's number goes up by one. Nothing else changes that number.
- No account commits more than 20 plans in any 24 hours, unless the server's clock is set back. Nothing but its own commit changes its count.
- Nobody enters another's days. Those only go by a commit, a dropped date, that person's removal, their being disabled or the team's deletion, though removing a specialty may drop an entry of 0 days.
- No outsider changes a team's items, and a team's product owner is a member.
- Only the product owner renames, hands over or deletes a team. If their account is disabled, a member can make themselves product owner, and change nothing else in the team's row.
- Nobody joins a team while one of its members is disabled, or hands one over to someone who is.
- When anyone leaves or is removed, the team's invitation link ends. That the next link is a different one is only tested.
- Every estimate and everyone's days name a specialty that the team has, and only members give days. A new release also checks this of all the saved rows, and won't start if it's false.
- Prerequisites are always items in the same team's list, and never form a loop of any length. A new release also checks both of all the saved rows.
- Nobody gives more days than the sprint has, given rows that began that way. Counting a sprint's days is only tested.
- A change that drops any of a sprint's dates clears everyone's days. Comparing the dates is only tested.

**Outsiders**
- Someone who isn't in a team, even an admin, gets one fixed refusal from each export that src/privacy.stet lists, whatever is saved and whether or not the team exists. So does anyone with a wrong invitation link. That's every export that takes a team's id, apart from `make_link`, `disabled_names` and `may_take_over`, which are only tested. It says nothing of timing.
- Apart from whoever starts a team, nobody joins it without the code in its current link. The compiler keeps every file but src/state.stet from adding a member in any other way.
- The product owner's request to remove someone else is never refused, and leaves that person out of the team, with no link to come back by.

## What's only checked as it runs
- That a commit which is saved by any code but `commit` has the right verdicts, and fits the days.
- That only staff set someone else's name.

## What's only tested
- All that the page shows, including that it draws the cutoff, the shortfalls and the names that were worked out, and that they have room on a phone.
- That days, estimates, proposals, prerequisites and holds are saved as they were entered, that valid requests are accepted, and which item a refusal names. src/model.tests compares the server with a plain model, on generated actions.
- That a person's own teams show nothing of any other, that disabling someone shows staff nothing of their teams, and that only the product owner sees the link. Items, committed plans and links are private rows, and the compiler checks which functions can open them.
- A sprint's dates, that a deleted team leaves no rows, and the limits on items, prerequisites, members, specialties and teams.
- Screens that are out of date, people who act at once, lost replies, crashes and the longest allowed list.

## Finding your way
NOTES.md has the rules, and what was decided where the brief is silent. share/cutoff.stet is the walk down the ranking, which both the page and the server run. src/state.stet has the saved data and its rules, src/access.stet says who may do what, and site/src/plan_screen.stet is the main screen.

The page uses Stet's look, sortable, data_table, dialog, menus, toasts, tooltips, avatar, icons, and combobox for finding prerequisites. A specialty is chosen with a plain select, which suits twelve at most. It leaves out tabs, since each screen has its own address, and shortcuts, since there are few commands and the list can already be sorted by keys. The ranked list isn't a data_table, whose rows can't be dragged.

## Putting it online
Stet's pages are experimental. Anyone can create an account, with a code that's mailed to them, unless share/joining.stet says otherwise. The built server starts with no settings, but nobody can join until it can send mail, and SMTP=log prints that instead. Staff can invite and disable people, and admins give roles and can demote or disable each other. Run `stet accept` after changing a saved type.

**An account may commit 20 plans at most in any 24 hours,** across all teams, since each keeps a copy of the whole list in memory. Each new account has its own 20, so on a public server, allow accounts by invitation only: set `anyone_may_join` to false in share/joining.stet.

**If you upgrade from a release in which leaving didn't end the link,** ask product owners whose teams someone has left to turn off their link and make a new one. That release kept no record of who left. Accounts that it disabled keep their days until those are next cleared, which enabling and disabling them again does at once.

**If you upgrade from a release that had no prerequisites or holds,** items start with none, and committed sprints read as before. That release won't start on the data once either has been used, so take a backup first.

**Staff are trusted.** Staff who are in a team can disable its product owner, take over, and then rank, commit or delete it. So only give that role, or an admin's, to people whom you trust with this.

For a hosting service, run `stet release --verify --target x86_64-linux-gnu` and then `stet deploy docker`, which adds a Dockerfile and out/backup. Ship everything in out/, and give it these settings. `stet doc DEPLOY BACKUPS` has the rest.
- HOST=0.0.0.0 serves other machines, and PORT is 8080 by default. HOSTS lists the names that people call it by, separated by commas, such as notes.example.com or a router's nas.lan or nas.fritz.box. The server refuses any other, apart from an address or a local name such as localhost.
- STET_BEHIND_PROXY=https says that a proxy in front of it handles TLS. With no proxy, as on a local network, set it to `none`. Passwords and cookies then travel unencrypted.
- DATA is the folder that it saves in, which has to be on a disk that lasts. After the first start, set DATA_THERE=1, so that it won't start empty if that disk is missing. Back it up with `out/backup --from FOLDER --to NEW_FOLDER`, and never with cp.
- ADMIN_EMAIL and ADMIN_PASSWORD add an admin. Use an address that's yours, since its mail can reset the password. If no admin can sign in, a new address adds another.
- SMTP is the mail relay's HOST:PORT, and SMTP_LOGIN is user:password@HOST if it needs a login. MAIL_FROM is the sender's address, and SITE_URL is where a mail's links lead.
