// A plan's revision goes up whenever one of its items or anyone's days change, so a commit can tell
// that there has been a change even if it was undone. `State.add_to_change` raises it.
import server/store
import ./state { State }

// The teams in which this change has touched an item or someone's days.
pub fn teams_with_new_inputs(before: State, after: State) -> Set<Text> {
  var team_ids = Set<Text>()
  add_changed_teams(edit team_ids, before.items, after.items)
  add_changed_teams(edit team_ids, before.offers, after.offers)
  team_ids
}

fn add_changed_teams<V: store.Row + Equal + Copy + Owned>(
  edit team_ids: Set<Text>,
  before: store.Table<(Text, Text), V>,
  after: store.Table<(Text, Text), V>,
) {
  _ = after.all_changes(before, ((team_id, _), _, _) => {
    team_ids.add(team_id)
    true
  })
}
