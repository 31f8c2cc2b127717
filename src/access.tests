import calls { Edit }
import server/access_test { Customer }
import server/scenarios { TestClient, anonymous }
import server/two_worlds
import ../share/contrast { Condition }
import ./account { joined, signed_in }
import ./call_log
import ./desk { add_lists, details }
import ./issues { Description, record_as }
import ./main { play }
import ./people { invited }
import ./lists { entry_named }
import ./samples

// This fails if an agent can see or change what's another's, or use what's only for a lead. It
// finds each export by itself. What the team is meant to share is listed here.
test "each route keeps users apart" with scenarios {
  set_time_limit(5m)
  access_test.run(play_with_lists, set_up_users, [
    :shared("/_calls/reset/*"),
    :shared("/_calls/lists/all"),
    :shared("/_calls/samples/count"),
    :shared("/_calls/crossing/grid"),
    :shared("/_calls/findings/*"),
    :shared("/_calls/issues/all"),
    :shared("/_calls/issues/active"),
    :shared("/_calls/issues/advising"),
    :shared("/_calls/tracking/overview"),
    :shared("/_calls/call_log/one"),
    :shared("/_calls/call_search/list"),
    :shared("/_calls/call_search/agents"),
    :shared("/_calls/call_sheet/download"),
  ])
}

// The test above lets a `:shared` route send anything. This one plays a scene twice, changing only
// a secret, and fails if any route then sends an outsider something different.
test "only a lead can tell what an agent's email address is" with scenarios {
  set_time_limit(5m)
  two_worlds.run(play, worlds => {
    (lead, (bo, _)) = (signed_in("lead"), invited("bo"))
    _ = worlds.secretly_either(
      owner: lead,
      outsiders: [bo, anonymous()],
      () => lead.post_call(Server.people.invite("Ann", "ann@example.com", :agent)),
      () => lead.post_call(Server.people.invite("Ann", "amy@example.com", :agent)),
    )

    try_setting_up(bo)
    try_recording(bo)
  })
}

test "an agent can't tell what's in another's note, or whether there is one" with scenarios {
  set_time_limit(5m)
  two_worlds.run(play, worlds => {
    (_, ann, bo) = (add_lists(), joined("ann"), joined("bo"))
    _ = worlds.secretly_either(
      owner: ann,
      outsiders: [bo, anonymous()],
      () => ann.post_call(Server.call_log.add(details(ann, "Restarts", [], note: "Okafor"))),
      () => ann.post_call(Server.call_log.add(details(ann, "Restarts", []))),
    )

    try_setting_up(bo)
    try_recording(bo)
  })
}

// Setting up only works once, so two_worlds can't find a request for it by itself.
fn try_setting_up(agent: TestClient) {
  for with_calls in [false, true] {
    expect agent.post_call(Server.samples.set_up(with_calls)).status() == 403
    expect anonymous().post_call(Server.samples.set_up(with_calls)).status() == 401
  }
}

// Nor can it guess a finding to record.
fn try_recording(agent: TestClient) {
  request = Server.issues.record(1, [Condition(3, 4)], Description { name: "Dip", advice: "" })
  expect agent.post_call(request).status() == 403
  expect anonymous().post_call(request).status() == 401
}

fn play_with_lists(scene: fn()) {
  play(() => {
    _ = add_lists()
    scene()
  })
}

// This is called for each of two users, on one server. If the test can't make an export work, it
// prints a line to add here, and a release waits for that.
fn set_up_users(name: Str) -> Customer {
  (user, signed_out, lead) = (joined(name), joined("old-{name}"), signed_in("lead"))
  expect signed_out.post("/_calls/sign_out", "").status() == 204
  leaver = disabled_lead(name)
  logged = details(user, "Restarts", ["4.2", "C wire"], note: "A note by {name}")
  corrected = details(user, "No heat", ["4.1", "C wire"], note: "A new note by {name}")
  number = user.send(Server.call_log.add(logged))
  _ = user.send(Server.call_log.update(number, Edit.of(logged, corrected)))

  // The test makes its request for a trait from the one for a complaint. A trait that was added
  // here would give the second user's call more answers than the first's, which it doesn't allow.
  _ = lead.send(Server.lists.add(:complaints, "Hums {number}"))
  _ = lead.send(Server.lists.add(:values_of(entry_named(lead, "Version").id), "5.{number}"))
  record_as(lead, "Issue {number}", "Hums {number}", ["4.1"])
  Customer {
    people: [user],
    staff: [lead],  // They may see every user's data.
    staff_only: [
      "/_calls/people/*", "/_calls/lists/add", "/_calls/lists/rename", "/_calls/lists/set_retired",
      "/_calls/samples/set_up", "/_calls/samples/remove", "/_calls/issues/record",
      "/_calls/issues/update", "/_calls/issues/set_fixed", "/_calls/issues/delete",
    ],
    refused: [(signed_out, "/_calls/account/me"), (leaver, only_for_the_team)],
  }
}

const only_for_the_team = """
  /_calls/* except /_calls/account/sign_in /_calls/account/has_accounts /_calls/reset/*
  /_calls/session /_calls/sign_out
  """

fn disabled_lead(name: Str) -> TestClient {
  (leaver, id) = invited("left-{name}", :lead)
  signed_in("lead").send(Server.people.set_disabled(id, true))
  leaver
}
