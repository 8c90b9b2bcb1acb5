import server/access_test { Customer }
import server/request_search
import server/scenarios { TestClient, anonymous }
import server/two_worlds
import ./account { joined, signed_in }
import ./acknowledging { hear }
import ./instructions { announce }
import ./main { play }
import ./people { invited }
import ./questions { put_question }
import ./tables { add_table, seated, two_tables }
import ./ticking { tick }

// This fails if a user can see or change what's another's, or use what's only for supervisors. It
// finds each export by itself.
test "each route keeps users apart" with scenarios {
  set_time_limit(5m)
  access_test.run(play_after_two_instructions, set_up_users, [
    :shared("/_calls/account/join"),
    :shared("/_calls/reset/*"),

    // The whole hall may see which tables have yet to acknowledge an instruction.
    :shared_reply("/_calls/instructions/board"),
  ])
}

// This sends generated requests, and fails if one panics, breaks a rule or gets a 500. That would
// be a refusal with no words for the person.
test "no request breaks a rule" (seed: request_search.Seed) with scenarios {
  set_time_limit(10m)
  request_search.run(play_after_two_instructions, seed, set_up_users)
}

// This plays a scene twice, changing only a secret, and fails if any route then sends an outsider
// something different.
test "only supervisors can tell what someone's email address is" with scenarios {
  set_time_limit(5m)
  two_worlds.run(play, worlds => {
    (admin, (bo, _)) = (signed_in("admin"), invited("bo"))
    _ = worlds.secretly_either(
      owner: admin,
      outsiders: [bo, anonymous()],
      () => admin.post_call(Server.people.invite("Ann", "ann@example.com", :leader)),
      () => admin.post_call(Server.people.invite("Ann", "amy@example.com", :leader)),
    )
  })
}

test "no other table can tell that a question was asked" with scenarios {
  set_time_limit(5m)
  two_worlds.run(play, worlds => {
    (_, ann, bo) = two_tables()
    _ = worlds.secretly(
      owner: ann,
      outsiders: [bo, joined("mal"), anonymous()],
      () => ann.post_call(Server.questions.ask(1, "It's signed J. Smith.", 4)),
    )
  })
}

// List what a lower role may use after `except`, so that a route that's added later is refused too.
const only_for_admins = """
  /_calls/people/* except /_calls/people/list /_calls/people/invite /_calls/people/withdraw
  /_calls/people/set_disabled
  """

const only_for_the_hall = """
  /_calls/* except /_calls/account/* /_calls/reset/* /_calls/home/screen /_calls/session
  /_calls/sign_out
  """

// Instructions belong to the whole hall, so they're issued before either user is set up.
fn play_after_two_instructions(scene: fn()) {
  play(() => {
    admin = signed_in("admin")
    (_, _) = (announce(admin, "Count ticks"), announce(admin, "Reject initials"))
    scene()
  })
}

// This is called for each of two users, on one server. If the test can't make an export work, it
// prints a line to add here, and a release waits for that.
fn set_up_users(name: Str) -> Customer {
  (signed_out, admin) = (joined("old-{name}"), signed_in("admin"))
  user = leader_at_work(admin, name)
  expect signed_out.post("/_calls/sign_out", "").status() == 204
  ((clerk, _), (leaver, leaver_id)) =
    (invited("clerk-{name}", :supervisor), invited("left-{name}", :supervisor))
  Customer {
    people: [user],
    staff: [copy admin, copy clerk],  // They may see every user's data.
    staff_only: [
      "/_calls/people/*", "/_calls/tables/*", "/_calls/instructions/issue",
      "/_calls/questions/point_to",
      "/_calls/journal/*", "/_calls/hall/*",
      "/record.csv",
    ],
    refused: [
      (signed_out, "/_calls/account/me"),
      (clerk, only_for_admins),
      (joined("new-{name}"), only_for_the_hall),
    ],
    leavers: [(leaver, admin.new_call(Server.people.set_disabled(leaver_id, true)))],
  }
}

// Returns the leader of a new table, who has heard one instruction and not the next.
fn leader_at_work(admin: TestClient, name: Str) -> TestClient {
  table = admin.send(Server.tables.list()).size + 1
  add_table(admin, table, 1, 20)
  leader = seated(admin, name, table)
  hear(leader, table, 1, 5)
  tick(leader, table, 1, [1])
  _ = put_question(leader, table, "Is a paper signed {name} a vote?")
  leader
}
