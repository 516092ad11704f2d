// A team's people and its settings.
import ../../src/roster
import ../../src/teams
import ./invitation_link { InvitationLink }
import ./roster_table { RosterTable }
import ./team_layout { TeamLayout }

view TeamScreen(team_id: Text) at "/teams/{team_id}/team" in TeamLayout {
  live team = await Server.teams.summary(team_id)
  live people = await Server.roster.list(team_id)

  <title>"Team · {@team.name}"</title>
  <header>
    <hgroup>
      <h1>{@team.name}</h1>
      <p>"{@team.owner} is the product owner, who ranks the work and commits the plan."</p>
    </hgroup>
  </header>
  <RosterTable people={@people}/>
  if @team.is_owner { <InvitationLink team_id={team_id}/> }
}
