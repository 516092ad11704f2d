# Notes

## Open questions
None.

## Rules that must always hold
### Who may see and do what
- A **visitor** can only create an account, sign in or reset a password.
- **Anyone with an account** can start a team, or join one by its invitation link. They change nothing in a team that they aren't in, and see nothing of it, except its name if they hold its link.
- A **member** sees their team's plan, people and committed sprints. They enter their own specialty and days, add a specialty, propose items, propose again any that a sprint took, estimate any item, add or remove any item's prerequisites, and reword or withdraw the items that they proposed. They can leave.
- Only the **product owner** ranks the items, puts them on hold and releases them, commits the plan, sets the sprint's dates, rewords or withdraws someone else's item, and manages the team: its name, specialties, link and members. Only they can delete it.
- **Staff and admins** of the site manage accounts. That shows them nothing of any team.

### The team
- A team always has one product owner, who is one of its members: whoever started it, until they hand it over to someone who isn't disabled. If their account is disabled, any member can take over, which changes nothing else about the team.
- Only a team's current link lets someone in, and no link that worked while someone was in the team works after they've left it or been removed. README.md gives the exception after an upgrade.
- Nobody joins a team while one of its members is disabled, since that person may still have the link.

### The plan
- The app walks down the ranking, and takes each item that still fits, whole. It never takes one that's on hold, or unless each of its prerequisites is taken above it. Only taken items use up days.
- The chosen items never need more days of a specialty than are available.
- Every skipped item shows each specialty that fell short, and by how many days.
- Prerequisites are always items in the same team's list, and never form a loop.
- Every estimate and everyone's days name a specialty that the team has.
- No form that saves an item drops days that were typed in it.
- Nothing done to the text of a search changes the plan.

### People's days
- Only members give days. Nobody enters someone else's, or gives more than the sprint has.
- Days only count while the sprint has every date that they were given for. So if it's changed to start later or end sooner, even by a day, everyone is asked for their days again.
- Disabling an account clears its days in every team, so no plan that's committed afterward counts them, even if it's enabled again. The person stays in their teams, with their specialties, and the plan waits for their days as it does anyone's. README.md gives the exception after an upgrade.
- Another person's days only go by a commit, a dropped date, their removal, their being disabled or the team's deletion. Removing a specialty may still drop an entry of 0 days.

### Committing
- What's committed is exactly what the product owner was shown, and what the team had saved. Any later change to an item, including its estimate, its prerequisites and its hold, or to someone's days stops the commit, even one that's undone. So does a different ranking, goal, date or list of specialties.
- A commit takes exactly the chosen items off the list, and out of the others' prerequisites. It leaves the others as they were in every other way.
- A committed plan never changes, and only goes if its team is deleted. It keeps its prerequisites, holds and verdicts as they were shown.
- No account commits more than 20 plans in any 24 hours, across all teams.

### Proposing an item again
- The item gets back its links from that sprint: it comes after each listed item that was its own prerequisite there, and before each that had it as its own. An item counts if it has stayed in the list or come back from that sprint, whichever of the two was back first, and even if it has since been reworded, put on hold or passed over by a commit. Each copy counts. One that only has the same title doesn't, and nor does one that came back from another sprint. README.md gives the exception after an upgrade.
- Proposing again changes no other item, except to make it come after that one. It's one change, so nobody sees the item back without its links, and a refusal changes nothing.

## Other rules that a user would notice
### Teams, specialties and days
- A team has up to 200 listed items, 50 members and 12 specialties. A person can be in 50 teams.
- An invitation link has no time limit. A removal ends it even if the person had just left. The question before leaving says that it will end, and a leave that's refused ends nothing.
- Someone who leaves or is removed takes their days, and their items stay.
- A team starts with Design, Frontend, Backend and QA. A specialty can't be removed while an estimate needs it or someone gives days of it.
- A person gives one specialty in each sprint, and can't split their days. Days are entered to a tenth.

### Sprints
- A sprint lasts from one day to six weeks, and weekends count toward the most that someone can give. A team's first is two working weeks from next Monday.
- A sprint that has ended in every time zone can't be set or committed, and none can be set to start more than 366 days after today's date in UTC.
- After a commit, everyone keeps their specialty. The next sprint is as long, and starts on the same weekday, as soon as this one has ended.
- A sprint may overlap a committed one, so someone can give the same days to both.

### Items
- A blank in an estimate means that the item needs none of that specialty, and an estimate of all zeros counts as none.
- An item that's reworded keeps its estimate, prerequisites, hold and rank, and others still come after it.
- A hold has a reason of up to 120 characters that isn't blank. The item keeps its rank and estimate, and stays on hold through commits and handovers. Holding it again replaces the reason, and a release is refused if the reason isn't the one that was shown.
- A hold stops no other change, even from a screen that doesn't show it yet.
- An item comes after up to 10 others. An eleventh is refused, and so is the item itself. A loop of any length is refused with "“B” already comes after “A”, so that would make a loop.", where A is the item being changed, even if B would also be an eleventh.
- Prerequisites are added and removed one at a time, so two people who add different ones at once both keep theirs. Adding one that's already there, or removing one that isn't, changes nothing.
- Withdrawing an item that others come after is refused with "“B” comes after this, so it has to stay.", which names the highest ranked of those that have it as their own prerequisite.

### Refusals to commit, and to propose again
- A plan in which nothing fits can't be committed. One that's still waiting for someone's days can.
- A commit over the limit is refused with "You've committed 20 plans in the last 24 hours. Try again later." Every other refusal comes first.
- Only a successful commit counts toward the limit, until exactly 24 hours later, and not one that an earlier release saved. A restart, or deleting, leaving or handing over a team, gives none back.
- Proposing again is refused with the first of these that applies. Where one could name several items, it names the one that the sprint ranked highest, and the oldest of its copies.
  1. "“A” is already in the list.", while a listed item has exactly its title.
  2. The list is full.
  3. "“A” already comes after “B”, so that would make a loop.", where it would come after A, and B after it.
  4. It would come after more than 10 others, which takes several copies of one.
  5. An item that would come after it already comes after 10 others.

### What the page shows
- The cutoff names up to three specialties that ran out, in the team's order if they did so at the same item. With more, it names the first and counts the rest. If none ran out, but an item is waiting or on hold, it says "Some work is waiting or on hold".
- A skipped item above the cutoff is marked where it stands. An item that's on hold shows its reason, and no shortfalls.
- A waiting row says which of the items that it's waiting for are ranked below it. Each of those offers the product owner "Move it above", which puts it directly above the waiting item. Nothing reorders itself.
- A specialty's bar has its color for the share of its days that's planned, and is gray for the rest. An item that's at least 8 pixels wide there is set apart as a block, and smaller ones run together.
- If an item comes back without a removed specialty's days, a warning names that specialty, even if a new one has its name.
- If a specialty is removed after someone has typed in its field, whether to propose an item or to estimate one, the field stays, as "Removed specialty", with all that they typed. They can save once it has no days.
- A prerequisite is removed by its ×. By keys, Left in the empty search moves to that, and then Enter, Space, Backspace or Delete removes it.
- A click outside a dialog that has a form leaves it open and as it was. Cancel or Escape closes it, and saves nothing. A dialog with no form, such as "What if?" or "Prerequisites", closes on a click outside.
