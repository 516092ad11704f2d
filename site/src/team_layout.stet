// Goes around the screens of one team, and keeps them up to date with what its other members do.
import icons { Icon }
import router
import ../../src/account
import ../../src/teams
import ./layout { AccountMenu, Layout }

pub view TeamLayout(team_id: Text, children: view()) at "/teams/{team_id}" in Layout {
  live name = await Server.account.my_name()
  live team = await Server.teams.summary(team_id)
  live section = router.segments().get(2) else ""

  task live { await Server.follow_changes() }

  <div class="shell">
    <header>
      <a class="brand" href="/" data-tip="Your teams">
        <Icon name={icons.scissors_line_dashed}/>
        <span>{@team.name}</span>
      </a>
      <nav>
        <a href="/teams/{team_id}" aria-current={if @section == "" { "page" }}>
          <Icon name={icons.list_ordered}/>
          "Plan"
        </a>
        <a href="/teams/{team_id}/sprints" aria-current={if @section == "sprints" { "page" }}>
          <Icon name={icons.calendar_check}/>
          "Committed"
        </a>
        <a href="/teams/{team_id}/team" aria-current={if @section == "team" { "page" }}>
          <Icon name={icons.users}/>
          "Team"
        </a>
      </nav>
      <AccountMenu name={@name}/>
    </header>
    <main class="flow">children()</main>
  </div>
}
