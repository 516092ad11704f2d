// A plan's revision goes up whenever one of its items or anyone's days change, so a commit can tell
// that there has been a change even if it was undone.
import server/store
import ./state { State }

pub fn raise(before: State, edit after: State) {
  for team_id in teams_with_new_inputs(before, after) {
    if not after.teams.has(team_id) { continue }
    after.revisions.put(team_id, (before.revisions.get(team_id) else 0) + 1)
  }
}

// The teams in which this change has touched an item or someone's days.
fn teams_with_new_inputs(before: State, after: State) -> Set<Text> {
  var team_ids = Set<Text>()
  add_changed_teams(edit team_ids, before.items, after.items)
  add_changed_teams(edit team_ids, before.offers, after.offers)
  team_ids
}

fn add_changed_teams<V: store.Row + Equal + Copy + Owned>(
  edit team_ids: Set<Text>,
  before: store.Table<(Text, Text), V>,
  after: store.Table<(Text, Text), V>,
) {
  _ = after.all_changes(before, ((team_id, _), _, _) => {
    team_ids.add(team_id)
    true
  })
}
