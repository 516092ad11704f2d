# Notes

## Open questions
None.

## Rules that must always hold
### Who may see and do what
- A **visitor** can only create an account, sign in or reset a password.
- **Anyone with an account** can start a team, or join one by its invitation link. They see nothing of a team that they aren't in, except its name if they hold its link.
- A **member** sees their team's plan, people and committed sprints. They enter their own specialty and days, add a specialty, propose items, propose again any that a sprint took, estimate any item, add or remove any item's prerequisites, and reword or withdraw the items that they proposed. They can leave.
- The **product owner** is a member who also ranks the items, puts them on hold and releases them, commits the plan, sets the sprint's dates, rewords or withdraws any item, and manages the team: its name, specialties, link and members. They can delete it.
- If the product owner's account is disabled, any **member** can take over from them. That changes nothing else about the team.
- **Staff and admins** of the site manage accounts. That shows them nothing of any team. Staff who are in a team may disable its product owner and take over, and are trusted with that.

### The plan
- The app walks down the ranking, and takes each item that still fits, unless it's on hold or waiting.
- No item is ever taken while it's on hold, or unless each of its prerequisites is taken above it.
- Prerequisites are always items in the same team's list, and never form a loop.
- Nothing done to the text of a search changes the plan.
- Only the product owner puts an item on hold or releases it.
- An item is taken whole or skipped. Only taken items use up days.
- The chosen items never need more days of a specialty than are available.
- Every skipped item shows each specialty that fell short, and by how many days.
- Only the product owner can reorder the plan.
- Only the product owner can commit the plan.
- Committing fails if an estimate, a prerequisite, a hold or anyone's availability has changed since the plan was shown.
- What's committed is exactly what the product owner was shown, and what the team had saved.
- Once someone is disabled, no plan that's committed afterward counts the days that they had given. An account that an earlier release disabled may keep its days until they're next cleared.
- A commit takes exactly the chosen items off the list, and out of the others' prerequisites. It leaves the others as they were in every other way.
- Every estimate and everyone's days name a specialty that the team has.
- No account commits more than 20 plans in any 24 hours, across all teams.
- No form that saves an item drops days that were typed in it.
- A committed plan never changes, and only goes if its team is deleted.
- When an item and its own prerequisite are both back from one sprint, the link comes back with the second of them, unless an earlier release brought the first back.
- Proposing an item again changes no other item, except to make it come after that one.
- Proposing an item again is one change, so nobody sees it back without the rest, and a refusal changes nothing.

### The team
- Nobody outside a team can change anything in it.
- Only a team's current link lets someone in.
- No link that worked while someone was in a team works after they've left it or been removed. An upgrade doesn't end earlier links, so someone who left under a release in which leaving didn't end the link can use theirs until it's turned off or anyone else goes.
- Nobody joins a team while one of its members is disabled, since that person may still have the link.
- Nobody enters someone else's days, and only members give any.
- Another person's days only go by a commit, a dropped date, their removal, their being disabled or the team's deletion. Removing a specialty may still drop an entry of 0 days.
- Nobody gives more days than the sprint has.
- Days only count while the sprint has every date that they were given for.
- A team always has one product owner, who is one of its members: whoever started it, until they hand it over or a member takes over. They can't hand over to someone who is disabled.

## Other rules that a user would notice
- Days are entered to a tenth. A blank in an estimate means that the item needs none of that specialty.
- A person gives one specialty in each sprint, and can't split their days.
- An item gets the first verdict that applies: "On hold" with its reason, "Not estimated", "Waiting" if any of its own prerequisites wasn't taken above it, and then taken or skipped.
- An item with no estimate would look free, so it's passed over. An estimate of all zeros counts as none.
- The cutoff falls after the last item that's taken, so nothing below it is in the sprint. A skipped item above it is marked where it stands.
- A shortfall is what the item needs, less what the items taken above it have left.
- A specialty "ran out" if it fell short for any item, even if it has a few days left. The cutoff names up to three, in the order in which they did, and in the team's order if that's a tie. With more, it names the first and counts the rest.
- A specialty's bar has its color for the share of its days that's planned, and is gray for the rest. An item that's at least 8 pixels wide there is set apart as a block, and smaller ones run together.
- A waiting item that wouldn't fit anyway shows its shortfalls, which count toward "ran out" and "holds back". One that's on hold shows none.
- If no specialty ran out, but an item is waiting or on hold, the cutoff says "Some work is waiting or on hold".
- A row names all of its prerequisites, in rank order. A waiting row says which it's waiting for, and which of those are ranked below it. Each of those offers the product owner "Move it above", which puts it directly above the waiting item.
- Nothing reorders itself, and no move is refused because of a prerequisite.
- An item comes after up to 10 others. An eleventh is refused, and so are the item itself and one that isn't in the list. A loop of any length is refused with "“B” already comes after “A”, so that would make a loop.", where A is the item being changed, even if B would also be an eleventh.
- Prerequisites are added and removed one at a time, so two people who add different ones at once both keep theirs. Adding one that's already there, or removing one that isn't, changes nothing.
- A prerequisite is removed by its ×. By keys, Left in the empty search moves to that, and then Enter, Space, Backspace or Delete removes it.
- Withdrawing an item that others come after is refused with "“B” comes after this, so it has to stay.", which names the highest ranked of those that have it as their own prerequisite.
- A hold has a reason of up to 120 characters that isn't blank. The item keeps its rank and estimate, and stays on hold through commits and handovers. Holding it again replaces the reason, and a release is refused if the reason isn't the one that was shown.
- A hold stops no other change, so the item's author can still withdraw it, even from a screen that doesn't show the hold yet.
- A new item goes to the end of the ranking. One that's reworded keeps its estimate, prerequisites, hold and rank, and others still come after it.
- A commit is of the plan as its dialog shows it. Any later change to an item, including its prerequisites and its hold, or to someone's days stops it, even one that's undone. So does a different ranking, goal, date or list of specialties.
- A plan in which nothing fits can't be committed. One that's still waiting for someone's days can.
- A commit over the limit is refused with "You've committed 20 plans in the last 24 hours. Try again later." and changes nothing. Every other refusal comes first.
- Only a successful commit counts toward the limit, until exactly 24 hours later, and not one that an earlier release saved. A restart, or deleting, leaving or handing over a team, gives none back.
- A committed sprint keeps its prerequisites, holds and verdicts as they were shown.
- A commit can't be undone. An item that it took can be proposed again, as a new item with the title, notes and estimate that the sprint shows, less the days of any specialty that has been removed. It has no hold. Whoever proposed it again is its author.
- If it has come back without a removed specialty's days, a warning names that specialty, even if a new one has its name.
- It comes after each listed item that was its own prerequisite in that sprint, and has been proposed again from it. Each item that had it as its own prerequisite there comes after it again, if it has stayed in the list or been proposed again from that sprint.
- Those links come back whichever item was first, and even if the other has since been reworded, put on hold or passed over by a commit. If one has come back twice, each copy counts. One that only has the same title doesn't, and nor does one that came back from another sprint.
- Proposing again is refused with the first of these that applies:
  1. "“A” is already in the list.", while a listed item has exactly its title.
  2. The list is full.
  3. "“A” already comes after “B”, so that would make a loop.", where it would come after A, and B after it.
  4. It would come after more than 10 others, which takes several copies of one.
  5. An item that would come after it already comes after 10 others.
- Where such a refusal could name several items, it names the one that the sprint ranked highest, and the oldest of its copies.
- A commit clears everyone's days but not their specialties. The next sprint is as long, and starts on the same weekday, as soon as this one has ended.
- A sprint lasts from one day to six weeks, and weekends count toward the most that someone can give. A team's first is two working weeks from next Monday.
- A sprint that has ended in every time zone can't be set or committed, and none can be set to start over a year ahead.
- If a sprint is changed to start later or end sooner, even by a day, everyone is asked for their days again.
- A sprint may overlap a committed one, so someone can give the same days to both.
- A team starts with Design, Frontend, Backend and QA. A specialty can't be removed while an estimate needs it or someone gives days of it.
- If a specialty is removed after someone has typed in its field, whether to propose an item or to estimate one, the field stays, as "Removed specialty", with all that they typed. They can save once it has no days.
- A click outside a dialog that has a form leaves it open and as it was. Cancel or Escape closes it, and saves nothing. A dialog with no form, such as "What if?" or "Prerequisites", closes on a click outside.
- Disabling an account clears its days in every team, which stops a commit of a plan that showed them. The person stays in their teams, with their specialties, and the plan waits for their days as it does anyone's. Enabling them doesn't bring the days back.
- Someone who leaves or is removed takes their days, and their items stay. Either turns off the invitation link, and a removal does so even if they had just left. The question before leaving says so, and a leave that's refused ends nothing.
- An invitation link has no time limit.
- A team has up to 200 listed items, 50 members and 12 specialties. A person can be in 50 teams.
