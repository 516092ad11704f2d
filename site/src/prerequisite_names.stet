// What a row says about the items that it comes after.
import icons { Icon }
import locale
import ../../share/outcome { Outcome }

// Only a waiting row has any that are awaited.
pub type Standing = not_awaited | awaited_above | awaited_below

pub data Prerequisite { key id: Text, title: Text, standing: Standing }

pub fn prerequisites_at(shown: Outcome, at: Int) -> List<Prerequisite> {
  awaited = shown.awaited_by(at)
  shown.prerequisites_of(at).map(i => Prerequisite {
    id: shown.lines[i].item.id,
    title: shown.lines[i].item.wording.title,
    standing: if not awaited.has(i) {
      :not_awaited
    } else if i < at {
      :awaited_above
    } else {
      :awaited_below
    },
  })
}

pub view PrerequisiteNames(listed: List<Prerequisite>, is_owner: Bool, on.move_above: Text) {
  if titles(listed, :not_awaited) is some(names) {
    <p class="prerequisite muted">"Comes after {names}"</p>
  }
  if titles(listed, :awaited_above) is some(names) {
    <p class="prerequisite">"Waiting for {names}"</p>
  }
  for one in listed if one.standing is :awaited_below {
    <div class="below">
      <p class="prerequisite">"Waiting for “{one.title}”, which is ranked below it"</p>
      if is_owner {
        <button class="small" aria-description={one.title} on.click={on.move_above(one.id)}>
          <Icon name={icons.arrow_up}/>"Move it above"
        </button>
      }
    </div>
  }
}

fn titles(listed: [Prerequisite], standing: Standing) -> Text? {
  quoted = listed.filter(it => it.standing == standing).map(it => "“{it.title}”")
  if quoted.is_empty() { none } else { locale.list(quoted) }
}
