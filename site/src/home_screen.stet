// The teams that someone is in, and a form to start another.
import icons { Icon }
import router
import ../../src/teams { TeamSummary }
import ./layout { AccountLayout }

view HomeScreen() at "/" in AccountLayout {
  live my_teams = await Server.teams.mine()

  <title>"Your teams"</title>
  <h1>"Your teams"</h1>
  if @my_teams.is_empty() {
    <div class="empty">
      <Icon name={icons.users}/>
      <h2>"You aren't in a team yet"</h2>
      <p>"Ask your product owner for an invitation link, or start a team below."</p>
    </div>
  } else {
    <div class="stack">
      for team in @my_teams { <TeamCard team={team}/> }
    </div>
  }
  <section>
    <hgroup>
      <h2>"Start a team"</h2>
      <p>"You'll be its product owner, and can hand that over later."</p>
    </hgroup>
    <form
      class="row"
      on.submit={
        team_id = await Server.teams.start(form)
        router.push("/teams/{team_id}")
      }
    >
      <div>
        <input
          name="name"
          aria-label="Team name"
          placeholder="Team name"
          required
          autocomplete="off"
        />
      </div>
      <button class="primary">"Start team"</button>
    </form>
  </section>
}

view TeamCard(team: TeamSummary) {
  live owner = if team.is_owner { "You're" } else { "{team.owner} is" }

  <a class="card team-card" href="/teams/{team.id}">
    <h2>{team.name}</h2>
    <p class="muted">
      "{team.member_count.with_noun("member", "members")} · {@owner} the product owner"
    </p>
  </a>
}
