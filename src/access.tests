import calls { Edit, Seen }
import server/access_test { Customer }
import server/scenarios { TestClient, anonymous }
import server/two_worlds
import ../share/sprint { Sprint }
import ./account { joined, signed_in }
import ./availability
import ./crew { Crew, new_crew, planning_crew }
import ./main { play }
import ./people { invited }
import ./teams
import ./roster
import ./invitations
import ./planning
import ./items
import ./specialties
import ./sprints
import ./history
import ./commitments

// This fails if a user can see or change what's another's, or use what's only for staff. It finds
// each export by itself. `shared_routes` lists those that are meant for everyone.
test "each route keeps users apart" with scenarios {
  set_time_limit(5m)
  access_test.run(play, set_up_users, shared_routes())
}

// This has no staff, whose made-up requests can sign the product owner out before they've removed
// anyone. The test above covers the staff's routes.
test "each route refuses someone who has been removed from a team" with scenarios {
  set_time_limit(5m)
  var exceptions = shared_routes()
  exceptions.push(:untested("/_calls/people/*"))

  // The test starts more teams, whose links stay open. roster.tests shows that this team's ends.
  exceptions.push(:outlives_removal("POST /_calls/invitations/team_name"))
  access_test.run(play, set_up_team, exceptions)
}

fn shared_routes() -> List<access_test.Exception> {
  [
    :shared("/_calls/account/join"),
    :shared("/_calls/reset/*"),

    // An invitation works for whoever has it. invitations.tests tries wrong and ended ones.
    :shared_input("POST /_calls/invitations/team_name", "team_id"),
    :shared_input("POST /_calls/invitations/team_name", "code"),
    :shared_input("POST /_calls/invitations/accept", "team_id"),
    :shared_input("POST /_calls/invitations/accept", "code"),
    :untested("/_calls/roster/take_over"),  // It needs a disabled account, so it's in roster.tests.
  ]
}

// Those tests let a `:shared` route send anything. Each of the next three plays a scene twice,
// changing only a secret, and fails if any route then sends an outsider something different.
test "only staff can tell what a member's email address is" with scenarios {
  set_time_limit(5m)
  two_worlds.run(play, worlds => {
    (admin, (bo, _)) = (signed_in("admin"), invited("bo"))
    _ = worlds.secretly_either(
      owner: admin,
      outsiders: [bo, anonymous()],
      () => admin.post_call(Server.people.invite("Ann", "ann@example.com", :member)),
      () => admin.post_call(Server.people.invite("Ann", "amy@example.com", :member)),
    )
  })
}

test "no outsider, even an admin, can tell what a team has proposed or committed" with scenarios {
  set_time_limit(5m)
  two_worlds.run(play, worlds => {
    (crew, mal) = (planning_crew(), joined("Mal"))
    _ = worlds.secretly(owner: crew.ann, outsiders: [mal, signed_in("admin"), anonymous()], () => {
      crew.propose("Buy a rival", [("Design", 1)])
      crew.ann.post_call(crew.committing())
    })
  })
}

test "staff who disable someone can't tell whether they gave any days" with scenarios {
  set_time_limit(5m)
  two_worlds.run(play, worlds => {
    (crew, admin) = (new_crew(), signed_in("admin"))
    _ = worlds.secretly(owner: crew.ann, outsiders: [copy admin], () => {
      crew.give(crew.bo, "Backend", 8)
      crew.bo.post_call(Server.availability.mine(crew.id))
    })

    admin.send(Server.people.set_disabled(crew.id_of("Bo"), true))
  })
}

// These are the calls that the tests above report that they can't judge.
test "a stranger who knows a team's ids gets the same refusal as for no team" with scenarios {
  play(() => {
    (crew, mal) =
      (planning_crew(), if each(false, true) { signed_in("admin") } else { joined("Mal") })
    (id, qa_id) = (if each(false, true) { crew.id } else { "none" }, crew.specialty("QA").id)
    before = (crew.plan(), crew.names(), crew.code())
    replies = [
      mal.post_call(Server.history.list(id)),
      mal.post_call(Server.items.changeable_ids(id)),
      mal.post_call(Server.planning.move(id, crew.item("Wallet").id, none)),
      mal.post_call(Server.commitments.commit(id, Seen.of(crew.plan()))),
      mal.post_call(Server.invitations.make_link(id)),
      mal.post_call(Server.invitations.disabled_names(id)),
      mal.post_call(Server.roster.leave(id)),
      mal.post_call(Server.roster.remove(id, crew.id_of("Bo"))),
      mal.post_call(Server.roster.remove(id, crew.id_of("Ann"))),
      mal.post_call(Server.roster.remove(id, "nobody")),
      mal.post_call(Server.roster.may_take_over(id)),
      mal.post_call(Server.roster.take_over(id)),
      mal.post_call(Server.specialties.rename(id, qa_id, Edit.of("QA", "Art"))),
      mal.post_call(Server.teams.rename(id, Edit.of("Checkout", "Mine"))),
    ]
    expect replies.all(reply => reply.status() == 404 and reply.contains("You aren't in that team"))
    expect (crew.plan(), crew.names(), crew.code()) == before
  })
}

// What a lower role may use follows `except`, so a route that's added later is refused too.
const only_for_admins = """
  /_calls/people/* except /_calls/people/list /_calls/people/invite /_calls/people/withdraw
  /_calls/people/set_disabled
  """

const only_for_product_owners = """
  /_calls/commitments/* /_calls/sprints/* /_calls/holds/*
  /_calls/planning/* except /_calls/planning/current
  """

// This is called for each of two users, on one server. If the test can't make an export work, it
// prints a line to add here, and a release waits for that.
fn set_up_users(name: Str) -> Customer {
  (user, signed_out, admin) = (joined(name), joined("old-{name}"), signed_in("admin"))
  expect signed_out.post("/_calls/sign_out", "").status() == 204
  ((clerk, _), (leaver, leaver_id)) =
    (invited("clerk-{name}", :staff), invited("left-{name}", :staff))
  crew = busy_crew(user, name)
  Customer {
    people: [user, crew.bo],
    staff: [copy admin, copy clerk],  // They manage every user's account.
    staff_only: ["/_calls/people/*"],
    refused: [(signed_out, "/_calls/account/my_name"), (clerk, only_for_admins)],
    leavers: [(leaver, admin.new_call(Server.people.set_disabled(leaver_id, true)))],
  }
}

fn set_up_team(name: Str) -> Customer {
  crew = busy_crew(joined(name), name)
  removing = Server.roster.remove(crew.id, crew.id_of("spare-{name}"))
  Customer {
    people: [crew.ann, crew.bo],
    refused: [(crew.bo, only_for_product_owners)],
    leavers: [(crew.cy, crew.ann.new_call(removing))],
  }
}

// Sends the calls that the test can't make up by itself, and leaves something for each query to
// show.
fn busy_crew(owner: TestClient, name: Str) -> Crew {
  owner.send(Server.teams.delete(owner.send(Server.teams.start("Trial")), "Trial"))
  id = owner.send(Server.teams.start("{name} team"))
  crew = Crew { id, ann: owner, bo: joined("mate-{name}"), cy: joined("spare-{name}") }
  crew.ann.send(Server.invitations.make_link(crew.id))
  for member in [copy crew.bo, copy crew.cy] {
    member.send(Server.invitations.accept(crew.id, crew.code()))
  }

  for title in ["{name} one", "{name} two", "{name} three", "{name} four"] {
    crew.propose(title, [("QA", 2)])
  }

  first = crew.plan().sprint
  _ = crew.ann.send(Server.sprints.reschedule(id, Edit.of(first, Sprint { ..first, goal: name })))
  crew.give(crew.ann, "QA", 3)
  crew.ann.send(crew.committing())
  _ = crew.ann.send(crew.proposing_again(1, "{name} one"))
  crew.give(crew.ann, "QA", 3)

  (two, design) = (crew.item("{name} two"), crew.specialty("Design"))
  crew.ann.send(crew.moving_above("{name} three", "{name} two"))
  crew.ann.send(crew.withdrawing("{name} four"))
  _ = crew.ann.send(crew.estimating("{name} two", [("QA", 2)]))
  _ = crew.ann.send(Server.items.reword(crew.id, two.id, Edit.of(two.wording, two.wording)))
  crew.ann.send(crew.linking("{name} three", "{name} two"))
  crew.ann.send(crew.unlinking("{name} three", "{name} two"))
  crew.ann.send(crew.holding("{name} three", "{name} reason"))
  crew.ann.send(crew.releasing("{name} three"))
  _ = crew.ann.send(Server.specialties.rename(crew.id, design.id, Edit.of("Design", "Design")))
  crew
}
