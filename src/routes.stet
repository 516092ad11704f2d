// The server's routes.
import server/backend
import server/http
import ./account
import ./account_mail
import ./availability
import ./commitments
import ./history
import ./holds
import ./invitations
import ./items
import ./people
import ./planning
import ./prerequisites
import ./reset
import ./roster
import ./specialties
import ./sprints
import ./state { database }
import ./teams
import ./unfinished

pub fn config() -> http.Config {
  http.Config {
    logged_params: ["id", "team_id"],  // The log shows these, so they mustn't be secrets.
  }
}

// A file's add_routes serves its queries and mutations.
pub fn add(edit router: backend.Router) {
  account.add_routes(edit router)
  availability.add_routes(edit router)
  commitments.add_routes(edit router)
  history.add_routes(edit router)
  holds.add_routes(edit router)
  invitations.add_routes(edit router)
  items.add_routes(edit router)
  people.add_routes(edit router)
  planning.add_routes(edit router)
  prerequisites.add_routes(edit router)
  reset.add_routes(edit router)
  roster.add_routes(edit router)
  specialties.add_routes(edit router)
  sprints.add_routes(edit router)
  teams.add_routes(edit router)
  unfinished.add_routes(edit router)
  backend.add_sign_out(edit router, database)
  router.background(() => account_mail.send_codes(database))
  router.background(() => account_mail.send_links(database))
}

// Says who sent each request.
pub fn identify(request: backend.Credentials) -> backend.Identity {
  backend.identify(request, database.members())
}
