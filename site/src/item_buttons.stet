// What a member can do to one item of the list.
import calls { Seen }
import icons { Icon }
import widgets/dialog
import widgets/menus
import ../../share/item { Item }
import ../../share/specialty { Specialty }
import ../../src/holds
import ../../src/items
import ./item_dialogs { EstimateDialog, HoldDialog, RewordDialog }

type OpenDialog = estimate | reword | hold

// `children` has more choices for the menu. `RankedList` draws the "Prerequisites" dialog.
pub view ItemButtons(
  team_id: Text,
  shown: Item,
  specialties: List<Specialty>,
  may_change: Bool,
  is_owner: Bool,
  on.choose_prerequisites,
  children: view(),
) {
  live title = shown.wording.title
  live decision = calls.deciding_on(Item { ..shown, hold: none })  // A hold stops no withdrawal.
  var open: OpenDialog? = none

  action withdraw() {
    skip if running

    if await dialog.confirm(
      "Withdraw “{@title}”?",
      detail: "Its notes and its estimate go with it.",
      accept: "Withdraw it",
      is_destructive: true,
    ) {
      await Server.items.withdraw(team_id, @decision.seen)
    }
  }

  <button
    class="small"
    class.ghost={not shown.estimate.is_empty()}
    aria-label="Estimate {@title}"
    on.click={@open = :estimate}
  >
    "Estimate"
  </button>
  <menus.Menu class="ghost icon small" aria-label="More for {@title}">
    view label() { <Icon name={icons.ellipsis}/> }
    children()
    <menus.MenuItem on.click={on.choose_prerequisites()}>"Prerequisites"</menus.MenuItem>
    if is_owner and shown.hold is none {
      <menus.MenuItem on.click={@open = :hold}>"Put on hold"</menus.MenuItem>
    } else if is_owner {
      // allow(unchecked-edit): `deciding_on` would stop the first release of a hold from another tab.
      <menus.MenuItem on.click={Server.holds.release(team_id, shown.id, Seen.of(shown.hold))}>
        "Release the hold"
      </menus.MenuItem>
    }
    if may_change {
      <menus.MenuItem on.click={@open = :reword}>"Reword"</menus.MenuItem>
      <menus.MenuItem on.click={withdraw()}>"Withdraw"</menus.MenuItem>
    }
  </menus.Menu>
  match @open {
    some(:estimate) => <EstimateDialog
      team_id={team_id}
      shown={shown}
      specialties={specialties}
      on.close={@open = none}
    />
    some(:reword) => <RewordDialog team_id={team_id} shown={shown} on.close={@open = none}/>
    some(:hold) => <HoldDialog team_id={team_id} shown={shown} on.close={@open = none}/>
    none => {}
  }
}
