import calls { Edit, Seen }
import server/access_test { Customer }
import server/request_search
import server/scenarios { Reply, TestClient, anonymous }
import server/two_worlds
import ../share/runs { Run }
import ./account { joined, signed_in }
import ./acknowledging
import ./handing_on { Handover, Proposal }
import ./main { play }
import ./people { id_of, invited }
import ./questions
import ./rows { LastFinished }
import ./tables { Details, ListedTable }
import ./testing/halls { three_tables_with_a_tick, two_tables_listing }
import ./testing/requests {
  add_table, announce, correction, hand, hear, put_question, seated, stretch_call, tick,
}
import ./ticking

// This fails if a user can see or change what's another's, or use what's only for supervisors. It
// finds each export by itself.
test "each route keeps users apart" with scenarios {
  set_time_limit(5m)
  access_test.run(play_in_open_hall, set_up_users, [
    :shared("/_calls/account/join"),
    :shared("/_calls/reset/*"),

    // The whole hall may see which tables have yet to acknowledge an instruction.
    :shared_reply("/_calls/instructions/board"),
  ])
}

// This sends generated requests, and fails if one panics, breaks a rule or gets a 500. That would
// be a refusal with no words for the person.
test "no request breaks a rule" (seed: request_search.Seed) with scenarios {
  set_time_limit(10m)

  // The search can't read mail, so it never has a link's code. reset.tests and people.tests have
  // scenes that use one.
  needs_mail: [Str] = ["POST /_calls/reset/set_password"]
  request_search.run(play_in_open_hall, seed, set_up_users, except: needs_mail)
}

// This plays a scene twice, changing only a secret, and fails if any route then sends an outsider
// something different.
test "only supervisors can tell what someone's email address is" with scenarios {
  set_time_limit(5m)
  two_worlds.run(play, worlds => {
    (admin, (bo, _)) = (signed_in("admin"), invited("bo"))
    _ = worlds.secretly_either(
      owner: admin,
      outsiders: [bo, anonymous()],
      () => admin.post_call(Server.people.invite("Ann", "ann@example.com", :leader)),
      () => admin.post_call(Server.people.invite("Ann", "amy@example.com", :leader)),
    )

    // The test can't make up these calls, since there's no question or table in the scene.
    proposal = Proposal { giver: 1, origin: 1, start: 0, from_bundle: none, taker: 2 }
    going = Run { origin: 1, start: 0, first_bundle: 1, last_bundle: 20 }
    handover = Handover { proposal, going, listed_count: 0, closes_giver: true }
    details = Details { area: "", first_bundle: 1, last_bundle: 20 }
    listed = ListedTable {
      number: 1,
      details,
      is_handed_on: false,
      runs: [going],
      leaders: [],
      unheard: [],
    }

    for outsider in [bo, anonymous()] {
      _ = outsider.post_call(Server.tables.remove(Seen.of(listed)))
      _ = outsider.post_call(Server.handing_on.hand_on(Seen.of(handover)))
      _ = outsider.post_call(stretch_call(1, 1, 1, 2, [1]))
      _ = outsider.post_call(Server.questions.point_to("ann@example.com", 1))
    }
  })
}

test "no other table can tell that a question was asked" with scenarios {
  set_time_limit(5m)
  two_worlds.run(play, worlds => {
    keep_at_table_1(
      edit worlds,
      ann => ann.post_call(Server.questions.ask(1, "It's signed J. Smith.", 2)),
    )
  })
}

test "no other table can tell which bundles a table has listed or ticked off" with scenarios {
  set_time_limit(5m)
  two_worlds.run(play, worlds => {
    keep_at_table_1(edit worlds, ann => {
      tick(ann, 1, 2, [1])
      ann.post_call(correction(1, 1, Edit.of(3, 7)))
    })
  })
}

test "a table can't tell what becomes of the bundles that it handed on" with scenarios {
  set_time_limit(5m)
  two_worlds.run(play, worlds => {
    (sue, ann, bo, cy) = three_tables_with_a_tick()
    hand(sue, 1, 2)
    _ = worlds.secretly(owner: bo, outsiders: [ann, cy], () => {
      tick(bo, 2, 3, [1], origin: 1)
      bo.post_call(Server.acknowledging.correct(2, 1, 0, 1, Edit.of(5, 7)))
    })

    // The test can't make up these calls either.
    for (outsider, table) in [(ann, 1), (cy, 3)] {
      _ = tick(outsider, table, 3, [1], origin: 1) fails _
      for claimed in [table, 2] { _ = outsider.post_call(stretch_call(claimed, 1, 3, 3, [1])) }
      _ = outsider.post_call(Server.ticking.put_back(table, 1, 3, [1]))
      _ = outsider.post_call(Server.acknowledging.correct(table, 1, 0, 1, Edit.of(5, 4)))
    }
  })
}

// Ann does something in secret, about bundle 2.
fn keep_at_table_1(edit worlds: two_worlds.Worlds, make_secret: fn(TestClient) -> Reply) {
  (_, ann, bo) = two_tables_listing(up_to: 3)
  tick(ann, 1, 1, [1])
  outsiders = [bo, joined("mal"), invited("cy").0, anonymous()]
  _ = worlds.secretly(owner: ann, outsiders: outsiders, () => make_secret(ann))

  // The test can't make up these calls, since their arguments have to agree.
  for outsider in outsiders {
    _ = tick(outsider, 1, 2, [1]) fails _
    for table in 1..=2 { _ = outsider.post_call(stretch_call(table, 1, 2, 2, [1])) }
    _ = outsider.post_call(Server.ticking.put_back(1, 1, 2, [1]))
  }
}

// List what a lower role may use after `except`, so that a route that's added later is refused too.
const only_for_admins = """
  /_calls/people/* except /_calls/people/list /_calls/people/invite /_calls/people/withdraw
  /_calls/people/set_disabled
  """

const only_for_the_hall = """
  /_calls/* except /_calls/account/* /_calls/reset/* /_calls/home/screen /_calls/session
  /_calls/sign_out
  """

// Tables and instructions belong to the whole hall, so they're made before either user is set up.
fn play_in_open_hall(scene: fn()) {
  play(() => {
    admin = signed_in("admin")
    (_, _) = (announce(admin, "Count ticks"), announce(admin, "Reject initials"))
    for table in [1, 2, 5, 6, 7, 8] { add_table(admin, table, 1, 20) }
    scene()
  })
}

// This is called for each of two users, on one server. If the test can't make an export work, it
// prints a line to add here, and a release waits for that.
fn set_up_users(name: Str) -> Customer {
  (signed_out, newcomer, admin) = (joined("old-{name}"), joined("new-{name}"), signed_in("admin"))
  expect signed_out.post("/_calls/sign_out", "").status() == 204
  ((clerk, _), (leaver, leaver_id)) =
    (invited("clerk-{name}", :supervisor), invited("left-{name}", :supervisor))
  table = if name == access_test.names[0] { 1 } else { 2 }
  admin.send(Server.tables.seat(leaver_id, table))
  user = leader_at_work(admin, name, table)
  supervise(admin, name, table)
  Customer {
    people: [user],
    staff: [copy admin, copy clerk],  // They may see every user's data.
    staff_only: [
      "/_calls/people/*", "/_calls/tables/*", "/_calls/instructions/issue",
      "/_calls/letting_go/*", "/_calls/handing_on/*", "/_calls/questions/point_to",
      "/_calls/journal/*", "/_calls/hall/*",
      "/record.csv",
    ],
    refused: [
      (signed_out, "/_calls/account/me"),
      (clerk, only_for_admins),
      (newcomer, only_for_the_hall),
    ],
    leavers: [(leaver, admin.new_call(Server.people.set_disabled(leaver_id, true)))],
  }
}

// Returns a new leader of this table, who has heard one instruction and not the next.
fn leader_at_work(admin: TestClient, name: Str, table: Int) -> TestClient {
  leader = seated(admin, name, table)
  hear(leader, table, 1, 5)
  for change in there_and_back<LastFinished>(5, 4) { _ = leader.send(correction(table, 1, change)) }

  tick(leader, table, 1, [1])
  leader.send(Server.ticking.put_back(table, table, 1, [1]))
  _ = leader.send(stretch_call(table, table, 3, 4, [1]))
  for bundle in 3..=4 {
    leader.send(Server.ticking.put_back(table, table, bundle, [1]))
  }

  tick(leader, table, 2, [1])
  _ = put_question(leader, table, "Is a paper signed {name} a vote?")
  leader
}

// Sends the supervisors' requests that the tests seldom make up for themselves.
fn supervise(admin: TestClient, name: Str, table: Int) {
  details = Details { area: "Ward {table}", first_bundle: 1, last_bundle: 20 }
  for change in there_and_back(details, Details { ..details, last_bundle: 8 }) {
    _ = admin.send(Server.tables.update(table, change))
  }

  // One invitation stays open, for the search to withdraw.
  for guest in ["late-{name}", "spare-{name}"] {
    admin.send(Server.people.invite(guest, "{guest}@example.com", :leader))
  }

  admin.send(Server.people.set_role(id_of(admin, "late-{name}"), :supervisor))

  // A run can only go to a table that has heard everything.
  (giver, taker) = (table + 4, table + 6)
  for spare in [giver, taker] {
    admin.send(Server.tables.seat(id_of(admin, "admin"), spare))
    for instruction in admin.send(Server.account.me()).unheard {
      hear(admin, spare, instruction, 0)
    }
  }

  admin.send(Server.tables.seat(id_of(admin, "admin"), none))

  // These only work once. The test has everyone else try them first, so they come last.
  admin.send(Server.people.withdraw(id_of(admin, "spare-{name}")))
  add_table(admin, table + 2, 1, 20)
  hand(admin, giver, taker)
  hand(admin, taker, giver, run: (giver, 0))
}

// An edit that's been undone still works when the search sends it again.
fn there_and_back<T: Copy + Owned>(saved: T, other: T) -> List<Edit<T>> {
  [Edit.of(saved, other), Edit.of(other, saved)]
}
