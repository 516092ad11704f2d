// How screens name a sprint.
import locale
import ../../share/sprint { Dates, Sprint }

pub fn date_range(dates: Dates) -> Text {
  "{locale.date(dates.starts, :month_and_day)} – {locale.date(dates.ends)}"
}

pub view SprintHeading(sprint: Sprint) {
  <hgroup>
    <h1>"Sprint {sprint.number}"</h1>
    <p>
      {date_range(sprint.dates)}
      if not sprint.goal.is_blank() { " · {sprint.goal}" }
    </p>
  </hgroup>
}
