import server/access_test { Customer }
import server/scenarios { TestClient, anonymous }
import server/two_worlds
import ./account { joined, signed_in }
import ./main { play }
import ./people { invited }

// This fails if an agent can see or change what's another's, or use what's only for a lead. It
// finds each export by itself. What the team is meant to share is listed here.
test "each route keeps users apart" with scenarios {
  set_time_limit(5m)
  access_test.run(play, set_up_users, [
    :shared("/_calls/reset/*"),
    :shared("/_calls/lists/all"),
  ])
}

// The test above lets a `:shared` route send anything. This one plays a scene twice, changing only
// a secret, and fails if any route then sends an outsider something different.
test "only a lead can tell what an agent's email address is" with scenarios {
  set_time_limit(5m)
  two_worlds.run(play, worlds => {
    (lead, (bo, _)) = (signed_in("lead"), invited("bo"))
    _ = worlds.secretly_either(
      owner: lead,
      outsiders: [bo, anonymous()],
      () => lead.post_call(Server.people.invite("Ann", "ann@example.com", :agent)),
      () => lead.post_call(Server.people.invite("Ann", "amy@example.com", :agent)),
    )
  })
}

// This is called for each of two users, on one server. If the test can't make an export work, it
// prints a line to add here, and a release waits for that.
fn set_up_users(name: Str) -> Customer {
  (user, signed_out, lead) = (joined(name), joined("old-{name}"), signed_in("lead"))
  expect signed_out.post("/_calls/sign_out", "").status() == 204
  Customer {
    people: [user],
    staff: [lead],  // They may see every user's data.
    staff_only: [
      "/_calls/people/*", "/_calls/lists/add", "/_calls/lists/rename", "/_calls/lists/set_retired",
    ],
    refused: [(signed_out, "/_calls/account/me"), (disabled_lead(name), only_for_the_team)],
  }
}

const only_for_the_team = """
  /_calls/* except /_calls/account/sign_in /_calls/account/has_accounts /_calls/reset/*
  /_calls/session /_calls/sign_out
  """

fn disabled_lead(name: Str) -> TestClient {
  (leaver, id) = invited("left-{name}", :lead)
  signed_in("lead").send(Server.people.set_disabled(id, true))
  leaver
}
