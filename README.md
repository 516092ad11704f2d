# Where the Sprint Ends

This is a web app in which a team decides what fits in its next sprint. It draws a cutoff through the ranked work, and names the specialty that ran out. The page and its server are written in Stet.

Members enter their specialty and the days that they can give, and estimate how many days of each specialty an item needs. The product owner drags the items into order. The app takes each one that still fits, and shows what every skipped one is short of, on everyone's screen as they work. When the product owner commits the plan, it's kept as it was, and the next sprint opens.

An item can also come after others, and then waits unless they're taken above it. The product owner can put an item on hold, and anyone can ask what more or fewer days would change. Work that wasn't finished can be proposed again, with its old estimate and its links to other items.

## Plan a first sprint
You need Stet, and Node 22.15 or later. Start the server in this folder, and leave it running.

    stet run --watch

1. Open http://127.0.0.1:8081 and press **Create an account**. Enter ann@example.com, the name Ann and a password of your own, and press **Join**. The server prints the mail that it would have sent, so enter the code from that, and press **Join** again.
2. Enter the team name Checkout, and press **Start team**. Ann is its product owner.
3. Under "Your days", choose Backend, enter 8, and press **Save my days**.
4. Go to **Team**, and press **Make a link** and then **Copy link**. Open that link in a private window, create an account for Bo in the same way, and press **Join the team**. As Bo, give 5 days of Frontend.
5. As Ann, go back to **Plan**. For each row below, press **Propose an item**, enter its title and its days, and press **Propose**. The last column is what the plan then shows.

| Title | Days needed | What the plan shows |
|-|-|-|
| Refunds | Backend 5 | Taken |
| Ledger | Backend 4 | Backend short by 1 day |
| Dark mode | Frontend 3 | Taken |
| Gift cards | Frontend 4 | Frontend short by 2 days |

Refunds leaves 3 of Backend's 8 days, so Ledger is skipped. Dark mode is lower, but it still fits, and leaves 2 of Frontend's 5. Just below it, the cutoff says "The sprint ends here" and "Backend and Frontend ran out".

6. Press **Commit plan**. The dialog lists Refunds and Dark mode, and says "That uses 8 of 13 days. Backend and Frontend ran out." Press **Commit**.

Sprint 1 is now kept under **Committed**. **Plan** has sprint 2, which still lists Ledger and Gift cards, and waits for Ann and Bo to give their days again.

## What's proved
`stet prove` shows that everything in this section is true of the server, and of the code that works out a plan. The proofs take Stet's store and sign-in on trust, and don't rule out a crash. Most of them say what can't happen, and only promise that a request is accepted where they say so.

**What's taken**
- Each item gets the first verdict that applies. It's on hold if it has a hold, not estimated if it needs no days, and waiting if one of its prerequisites wasn't taken above it. Otherwise it's taken if all of it fits in the days that are left, and skipped if not.
- The chosen items never need more days of a specialty than its people have given.
- No item is taken while it's on hold, or unless each of its prerequisites is taken above it.
- A skipped or waiting item lists each specialty that's short, and by exactly how much. That's what it needs, less what the items taken above it have left.
- An item lists exactly its own prerequisites, in rank order. If it's waiting, it's for just those that weren't taken above it.
- The cutoff falls just after the last taken item, or at the top if there's none.
- A specialty "ran out" exactly when an item that isn't on hold needed more of it than was left, even if some is left. They're listed in the order in which they ran out, each with the number of items that it holds back.

**Ranking and holds**
- The plan has exactly the team's saved sprint, specialties, days and items, with their estimates, prerequisites and holds.
- Items are in the product owner's order, and any that they haven't ranked yet come after those.
- Only the product owner changes that order. A move puts the item where they asked, loses none, and leaves the others in order. It's only refused if the item, or the one that it's put above, has gone, or if they're the same one.
- Only the product owner puts an item on hold or releases it.
- Prerequisites are always items in the same team's list, and never form a loop.

**Committing**
- Only the product owner commits a plan.
- A commit fails unless the plan that the page sends matches what the team has saved.
- The committed sprint has just that plan, with the verdicts above. It never changes, and only goes if its team is deleted.
- A commit takes just the chosen items off the list, and out of the others' prerequisites. It clears everyone's days, and raises the sprint's number by one, which nothing else changes.
- No account commits more than 20 plans in any 24 hours, unless the server's clock is set back. Only its own commits count, and the limit refuses none before the 21st.

**Proposing an item again**
- Only an item that the sprint took can come back, and only while no item in the list has exactly its title.
- It's a new item, with the title, notes and estimate that the sprint shows, less the days of any specialty that has been removed. It has no hold, and whoever proposed it again is its author.
- It records the sprint and the item that it came back from, and nothing changes that while it's listed.
- It comes after just those listed items that were its own prerequisites in that sprint, and have come back from it.
- Each item that came directly after it in that sprint comes after it again, if it has stayed in the list or come back from that sprint.
- Both kinds of link go by that record, so each copy counts, and an item that an earlier release brought back doesn't.
- Nothing else changes in any other item, the product owner's order or a committed sprint.

**People's days**
- Only members give days, and nobody enters someone else's.
- Nobody else can clear your days, except by committing the plan, dropping one of the sprint's dates, removing you, disabling your account or deleting the team. Removing a specialty may also drop an entry of 0 days.
- Only the product owner changes the sprint's dates, and dropping any date clears everyone's days.
- Nobody gives more days than the sprint has, if that was true of the data that the server started with.
- Every estimate and everyone's days are of a specialty that the team has.
- Disabling an account always clears its days in every team, and changes nothing else there. Enabling it doesn't bring them back.

**Who is in a team**
- Apart from whoever starts a team, nobody joins it without its current invitation link. A wrong link always gets the same refusal.
- The link ends when anyone leaves or is removed.
- The product owner can always remove any other member, who is then out of the team.
- A team's product owner is always a member, and only they rename, hand over or delete it. If their account is disabled, a member can take over.
- Nobody joins a team while one of its members is disabled, or hands one over to someone who is.
- Nobody outside a team can change its items.
- An outsider who makes any of the requests in src/privacy.stet, even an admin, gets the same refusal as for a team that doesn't exist, though its timing may differ.

## What's checked as it runs
Before any change is saved, the server checks it against the rules that src/state.stet lists, which include most of those above on who may do what. A new release won't start if the saved data breaks the rules on prerequisites, on specialties, or that only members give days. Two rules are checked on every change, but aren't proved:
- Any other way of committing, if one is added, has to give the right verdicts and fit the days.
- Only staff set someone else's name.

## What's only tested
Nothing in this section is proved. `stet test` checks it, and `stet test --scripts` also runs the built server. The tests need Chromium and Python 3.

- **The page.** Everything that it draws and sends is only tested, including the example above, the cutoff, the shortfalls, the bars, "What if?" and the room that they have on a phone. Tests also check that editing a search changes nothing in the plan, that no form drops days that were typed in it, and that a click outside a form leaves it open.
- **Saving and refusing.** Tests check that valid requests are accepted, that days, estimates, proposals, prerequisites and holds are saved as they were entered, and that a committed sprint is read back as it was saved. src/model.tests compares the server with a plain model, on generated actions. Tests also check that a refusal changes nothing, which refusal comes first, what the messages say, and people's names.
- **What's taken.** Tests check the order of two specialties that run out at the same item.
- **Ranking and holds.** Tests check that a new or returned item goes last, and that an item's author can still withdraw it while it's on hold. They can then propose it afresh, with no hold.
- **Committing.** Tests check that the page sends the plan that it showed, and that a change stops a commit even if it has been undone.
- **Proposing an item again.** Tests check that an item which is typed in has no record of a sprint, whatever its title, and that a return is only refused for a loop when there would be one.
- **People's days.** Tests check that days which arrive just after an account is disabled are refused. They also check all the sums on dates: how many days a sprint has, whether a change drops one, whether it's over, and when the next starts.
- **Who is in a team.** Tests check that a new link differs from the last, that only the product owner sees it, and that a deleted team leaves nothing behind.
- **Privacy.** Tests check that an outsider gets that same refusal for the three requests that src/privacy.stet leaves out: making a link, listing the disabled members, and asking whether one may take over. They also check that a person's own teams show nothing of any other, and that disabling someone shows staff nothing of their teams. The compiler limits which code can read items, committed plans and links.
- **Limits and failures.** Tests check the limits on items, prerequisites, members, specialties and teams. They also try screens that are out of date, people who act at once, lost replies, crashes and the longest allowed list.

## Finding your way
NOTES.md has the rules that must always hold, and what was decided where the brief is silent. share/cutoff.stet is the walk down the ranking, which both the page and the server run. src/state.stet has the saved data, and names the file that has the rules on each subject. src/access.stet says who may do what, and site/src/plan_screen.stet is the main screen.

The page uses Stet's look, sortable, data_table, dialog, menus, toasts, tooltips, avatar, icons, and combobox for finding prerequisites. A specialty is chosen with a plain select, which suits twelve at most. It leaves out tabs, since each screen has its own address, and shortcuts, since there are few commands and the list can already be sorted by keys. The ranked list isn't a data_table, whose rows can't be dragged.

## Putting it online
Stet's pages are experimental. Anyone can create an account, with a code that's mailed to them, unless share/joining.stet says otherwise. The built server starts with no settings, but nobody can join until it can send mail, and SMTP=log prints that instead. Staff can invite and disable people, and admins give roles and can demote or disable each other. Run `stet accept` after changing a saved type.

**An account may commit 20 plans at most in any 24 hours,** across all teams, since each keeps a copy of the whole list in memory. Each new account has its own 20, so on a public server, allow accounts by invitation only: set `anyone_may_join` to false in share/joining.stet.

**If you upgrade from a release in which leaving didn't end the link,** ask product owners whose teams someone has left to turn off their link and make a new one. That release kept no record of who left. Accounts that it disabled keep their days until those are next cleared, which enabling and disabling them again does at once.

**If you upgrade from a release that had no prerequisites or holds,** items start with none, and committed sprints read as before. That release won't start on the data once either has been used, so take a backup first.

**If you upgrade from a release that didn't link the items that come back from one sprint,** those that it brought back aren't linked to any that come back later, since it kept no record of where they came from. Add those prerequisites by hand, or withdraw such an item and propose it again. That release won't start on the data once this one has brought an item back, so take a backup first.

**Staff are trusted.** Staff who are in a team can disable its product owner, take over, and then rank, commit or delete it. So only give that role, or an admin's, to people whom you trust with this.

For a hosting service, run `stet release --verify --target x86_64-linux-gnu` and then `stet deploy docker`, which adds a Dockerfile and out/backup. Ship everything in out/, and give it these settings. `stet doc DEPLOY BACKUPS` has the rest.
- HOST=0.0.0.0 serves other machines, and PORT is 8080 by default. HOSTS lists the names that people call it by, separated by commas, such as notes.example.com or a router's nas.lan or nas.fritz.box. The server refuses any other, apart from an address or a local name such as localhost.
- STET_BEHIND_PROXY=https says that a proxy in front of it handles TLS. With no proxy, as on a local network, set it to `none`. Passwords and cookies then travel unencrypted.
- DATA is the folder that it saves in, which has to be on a disk that lasts. After the first start, set DATA_THERE=1, so that it won't start empty if that disk is missing. Back it up with `out/backup --from FOLDER --to NEW_FOLDER`, and never with cp.
- ADMIN_EMAIL and ADMIN_PASSWORD add an admin. Use an address that's yours, since its mail can reset the password. If no admin can sign in, a new address adds another.
- SMTP is the mail relay's HOST:PORT, and SMTP_LOGIN is user:password@HOST if it needs a login. MAIL_FROM is the sender's address, and SITE_URL is where a mail's links lead.
