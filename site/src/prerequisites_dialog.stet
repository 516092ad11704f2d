// Choosing the items that one comes after.
import text_search
import widgets/combobox { Option }
import widgets/dialog
import ../../share/item { Item, max_prerequisites }
import ../../src/prerequisites

// `ranked` is the whole list.
pub view PrerequisitesDialog(team_id: Text, shown: Item, ranked: List<Item>, on.close) {
  var typed = ""
  var refusal: Text? = none
  var is_closed = false
  live others = options_of(ranked).filter(it => it.value != shown.id)
  live chosen = @others.filter(it => shown.prerequisites.has(it.value))

  // Sends just what they changed, so that it can't undo anyone else's change.
  action save(had: List<Option>, wanted: List<Option>) {
    queue if running

    // Otherwise a refusal after Enter would have the page warn that the search text may be lost.
    await sleep(1ms)

    {
      for one in had.filter(it => not wanted.has(it)) {
        await Server.prerequisites.remove(team_id, shown.id, one.value)
      }

      for one in wanted.filter(it => not had.has(it)) {
        await Server.prerequisites.add(team_id, shown.id, one.value)
      }
    } catch error {
      // A phone's keyboard would cover the page's own notice, so that's only for once this has
      // gone.
      if @is_closed { fail error }
      @refusal = error.message
    }
  }

  fn close() {
    @is_closed = true
    on.close()
  }

  <dialog.Dialog aria-label="Prerequisites" on.close={close()}>
    <hgroup>
      <h2>"“{shown.wording.title}” comes after"</h2>
      <p>
        "It waits unless each of these is taken above it. Choose up to {max_prerequisites}, and each is saved at once."
      </p>
    </hgroup>
    if @refusal is some(message) { <p class="alert danger" role="alert">{message}</p> }
    <combobox.MultiSelect
      aria-label="Find an item"
      placeholder="Find an item"
      autofocus
      chosen={@chosen}
      options={@others.filter(it => text_search.contains(it.label, @typed.trim()))}
      on.search={@typed = value}
      on.keydown={
        // In an empty search, the MultiSelect would take this to remove the last prerequisite.
        if event.key == "Backspace" { event.stop_propagation() }
      }
      on.change={
        @refusal = none
        save(@chosen, value)
      }
    />
    <footer><button on.click={close()}>"Done"</button></footer>
  </dialog.Dialog>
}

// The rank tells apart two items that have the same title.
fn options_of(ranked: [Item]) -> List<Option> {
  List.filled_by(ranked.size, i => Option {
    value: ranked[i].id,
    label: "{i + 1}. {ranked[i].wording.title}",
  })
}
