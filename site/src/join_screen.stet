// Where an invitation link leads. The link's code follows its #.
import calls
import router
import ../../src/invitations
import ./layout { AccountLayout }

type Invitation = loading | open(team_name: Text) | refused(reason: Text)

view JoinScreen(team_id: Text) at "/join/{team_id}" in AccountLayout {
  live code = router.fragment()
  var invitation = Invitation.loading

  task look_up {
    restart on @code

    team_name = await Server.invitations.team_name(team_id, @code) catch error {
      @invitation = :refused(error.message)
      return
    }

    @invitation = :open(team_name)
  }

  <title>"Join a team"</title>
  match @invitation {
    :loading => <p class="muted">"Opening your invitation…"</p>
    :refused(reason) => <p class="alert warning">{reason}</p>
    :open(team_name) => <div class="card stack">
      <h1>"You're invited to {team_name}"</h1>
      <p class="muted">
        "Members enter the days that they can give, propose work and estimate it."
      </p>
      <button
        class="primary"
        on.click={
          await Server.invitations.accept(team_id, @code)
          router.replace("/teams/{team_id}")
        }
      >
        "Join the team"
      </button>
    </div>
  }
}
