# Where the Sprint Ends

A planning list that draws a cutoff through ranked work, and names the specialty that ran out. It's a web page and its server, written in Stet.

Members enter their specialty and the days that they can give, and estimate each item by specialty. The product owner drags the items into order. The app takes each one that still fits, and shows what every skipped one is short of, on everyone's screen as they work. Anyone can ask what more or fewer days would change. When the product owner commits the plan, it's kept as it was, and the next sprint opens.

    stet run --watch    # serves it at http://127.0.0.1:8081, and prints any mail
    stet test           # with --scripts, also runs the built server
    stet prove

Create an account with the code that's printed, start a team, and send the others its link from the Team screen. It needs Node 22.15 or later, and the tests need Chromium and Python 3.

## What's proved
- An item is taken exactly when it has an estimate and all of that fits in what the items taken above it have left. Any other estimated item has each specialty that's short, with the exact days.
- The chosen items never need more days of a specialty than its people have given. That's also checked whenever a commit is saved.
- The check that a commit makes refuses a plan that differs in any way from the current one. It accepts one that doesn't, unless its dates have passed or nothing fits. Gathering the current plan from the saved rows, saving the result, and noticing a change that was undone are only tested.
- No mutation lets anyone but the product owner change the saved ranking, commit, or change the sprint's dates. None changes a committed plan, or removes one without its team.
- A move loses no item, and leaves the others in order. Where the item lands is only tested.
- No mutation lets someone enter another's days, lets an outsider change a team's items, or leaves a team with a product owner who isn't a member.

## What's only tested
- All that the page shows, including where the cutoff is drawn and which specialties it names.
- That outsiders, the site's admins and removed members see nothing of a team, and that only the right link lets someone in. Items, committed plans and links are private rows, and the compiler checks which functions can open them.
- That nobody gives more days than the sprint has, which is also checked on every change.
- Screens that are out of date, people who act at once, lost replies, crashes and the longest allowed list.

## Finding your way
NOTES.md has the rules, and what was decided where the brief is silent. share/cutoff.stet is the walk down the ranking, which both the page and the server run. src/state.stet has the saved data and its rules, src/access.stet says who may do what, and site/src/plan_screen.stet is the main screen.

The page uses Stet's look, sortable, data_table, dialog, menus, toasts, tooltips, avatar and icons. It leaves out tabs, since each screen has its own address, and combobox, since a plain select suits twelve specialties at most. It leaves out shortcuts too, since there are few commands and the list can already be sorted by keys. The ranked list isn't a data_table, whose rows can't be dragged.

## Putting it online
Stet's pages are experimental. Anyone can create an account, with a code that's mailed to them, unless share/joining.stet says otherwise. The built server starts with no settings, but nobody can join until it can send mail, and SMTP=log prints that instead. Staff can invite and disable people, and admins give roles and can demote or disable each other. Run `stet accept` after changing a saved type.

For a hosting service, run `stet release --verify --target x86_64-linux-gnu` and then `stet deploy docker`, which adds a Dockerfile and out/backup. Ship everything in out/, and give it these settings. `stet doc DEPLOY BACKUPS` has the rest.
- HOST=0.0.0.0 serves other machines, and PORT is 8080 by default. HOSTS lists the names that people call it by, separated by commas, such as notes.example.com or a router's nas.lan or nas.fritz.box. The server refuses any other, apart from an address or a local name such as localhost.
- STET_BEHIND_PROXY=https says that a proxy in front of it handles TLS. With no proxy, as on a local network, set it to `none`. Passwords and cookies then travel unencrypted.
- DATA is the folder that it saves in, which has to be on a disk that lasts. After the first start, set DATA_THERE=1, so that it won't start empty if that disk is missing. Back it up with `out/backup --from FOLDER --to NEW_FOLDER`, and never with cp.
- ADMIN_EMAIL and ADMIN_PASSWORD add an admin. Use an address that's yours, since its mail can reset the password. If no admin can sign in, a new address adds another.
- SMTP is the mail relay's HOST:PORT, and SMTP_LOGIN is user:password@HOST if it needs a login. MAIL_FROM is the sender's address, and SITE_URL is where a mail's links lead.
