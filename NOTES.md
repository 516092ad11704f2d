# Notes

## Open questions
The brief leaves these open. Each says what the app does today.

- **Where is the cutoff, when a small item fits below a skipped one?** After the last item that's taken, so nothing below the line is in the sprint. A skipped item above it is marked where it stands.
- **Does an item with no estimate fit?** No. It would look free, so it's passed over until it needs some days of some specialty.
- **Can a person split their days between specialties?** No. They give one specialty in each sprint.
- **Can a commit be undone?** No. Work that wasn't finished can be proposed again.
- **Who is the product owner?** Each team has one: whoever started it, until they hand it over.

## Rules that must always hold
### Who may see and do what
- A **visitor** can only create an account, sign in or reset a password.
- **Anyone with an account** can start a team, or join one by its invitation link. They see nothing of a team that they aren't in, except its name if they hold its link.
- A **member** sees their team's plan, people and committed sprints. They enter their own specialty and days, add a specialty, propose items, estimate any item, and reword or withdraw the items that they proposed. They can leave.
- The **product owner** is a member who also ranks the items, commits the plan, sets the sprint's dates, rewords or withdraws any item, and manages the team: its name, specialties, link and members.
- **Staff and admins** of the site manage accounts. That shows them nothing of any team.

### The plan
- The app walks down the ranking, and takes each item that still fits.
- An item is taken whole or skipped. A skipped item uses up no days.
- The chosen items never need more days of a specialty than are available.
- Every skipped item shows each specialty that fell short, and by how many days.
- Only the product owner can reorder the plan.
- Only the product owner can commit the plan.
- Committing fails if an estimate or anyone's availability has changed since the plan was shown.
- What's committed is exactly what the product owner was shown.
- A committed plan never changes.

### The team
- Nobody outside a team can change anything in it.
- Nobody enters someone else's days.
- Nobody gives more days than the sprint has.
- A team always has one product owner, who is one of its members.
