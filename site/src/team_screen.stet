// A team's people and its settings.
import router
import widgets/dialog
import ../../src/roster
import ../../src/specialties
import ../../src/teams
import ./invitation_link { InvitationLink }
import ./roster_table { RosterTable }
import ./specialty_list { SpecialtyList }
import ./team_layout { TeamLayout }
import ./team_settings { TeamSettings }

view TeamScreen(team_id: Text) at "/teams/{team_id}/team" in TeamLayout {
  live team = await Server.teams.summary(team_id)
  live people = await Server.roster.list(team_id)
  live may_take_over = await Server.roster.may_take_over(team_id)
  live all_specialties = await Server.specialties.list(team_id)

  <title>"Team · {@team.name}"</title>
  <header>
    <hgroup>
      <h1>{@team.name}</h1>
      <p>"{@team.owner} is the product owner, who ranks the work and commits the plan."</p>
    </hgroup>
    if not @team.is_owner {
      <button class="ghost" on.click={leave(team_id)}>"Leave team"</button>
    }
  </header>
  if @may_take_over {
    <div class="alert warning row">
      "{@team.owner}'s account has been disabled, so nobody can rank or commit the plan."
      <button class="end" on.click={await Server.roster.take_over(team_id)}>
        "Become product owner"
      </button>
    </div>
  }
  <RosterTable
    team_id={team_id}
    people={@people}
    specialties={@all_specialties}
    is_owner={@team.is_owner}
  />
  <div class="columns">
    <SpecialtyList team_id={team_id} all={@all_specialties} is_owner={@team.is_owner}/>
    if @team.is_owner {
      <InvitationLink team_id={team_id}/>
      <TeamSettings team={@team}/>
    }
  </div>
}

// This isn't in the view, which goes as soon as they've left.
action leave(team_id: Text) {
  skip if running

  detail = "Your days will no longer count, and the team's invitation link will be turned off. "
    + "You'll need a new one to come back."
  if await dialog.confirm(
    "Leave this team?",
    detail: detail,
    accept: "Leave",
    is_destructive: true,
  ) {
    await Server.roster.leave(team_id)
    router.replace("/")
  }
}
