// Who may see and do what. Queries and mutations get their rows from these functions, and don't
// test the user themselves. An export that takes `Staff` is for supervisors and admins alone.
import calls
import server/backend { User }
import server/private_rows
import ../share/phrases { bundle_name }
import ../share/runs { Run }
import ./roles { Role }
import ./rows { CountingTable, Question }
import ./state { State }

pub fn is_supervisor(user: User) -> Bool { user.role >= Role.supervisor.rank() }

pub fn is_admin(user: User) -> Bool { user.role >= Role.admin.rank() }

// Anyone can make an account, so it takes a table or a supervisor's role to see the count at all.
pub fn check_in_hall(db: State, user: User) {
  claim succeeds == (user.role >= Role.supervisor.rank() or db.seats.row(user.id) is not none)

  if not is_supervisor(user) and not db.seats.has(user.id) {
    fail calls.forbidden("You'll see the count once the supervisor has given you a table.")
  }
}

pub spec fn may_see(db: State, user: User, table: Int) -> Bool {
  db.tables.row(table) is not none
    and (user.role >= Role.supervisor.rank() or db.seats.row(user.id) == some(table))
}

pub fn table_to_see(db: State, user: User, table: Int) -> CountingTable {
  claim succeeds == may_see(db, user, table)
  claim if succeeds { db.tables.row(table) == result }

  if not is_supervisor(user) and not db.leads(user.id, table) {
    fail calls.forbidden("Only table {table}'s leaders and the supervisors can see it.")
  }

  db.tables.get(table) else fail calls.not_found("There's no table {table}.")
}

// Being a supervisor isn't enough here, since only those at a table know what it has done.
pub fn own_table(db: State, user: User, table: Int) -> CountingTable {
  claim succeeds == (db.seats.row(user.id) == some(table) and db.tables.row(table) is not none)

  if not db.leads(user.id, table) {
    fail calls.forbidden("Only table {table}'s leaders can do that.")
  }

  table_to_see(db, user, table)
}

// This refusal and the next are the same wherever the bundles are, and whether or not they exist.
pub fn check_own_bundle(db: State, user: User, table: Int, origin: Int, bundle: Int) {
  claim succeeds
    == (db.seats.row(user.id) == some(table)
      and db.tables.row(table) is not none
      and db.holder_of(origin, bundle) == table)

  _ = own_table(db, user, table)
  if db.find_holder(origin, bundle) == table { return }
  name = bundle_name(table, origin, bundle)
  fail calls.forbidden("Your table doesn't hold {name}. It may have been handed on.")
}

pub fn own_run(db: State, user: User, table: Int, origin: Int, start: Int) -> Run {
  claim succeeds
    == (db.seats.row(user.id) == some(table)
      and db.tables.row(table) is not none
      and db.holds_run(table, origin, start))
  claim if succeeds { db.run(origin, start) == result }

  _ = own_table(db, user, table)
  if db.holder(origin, start) == table and db.run(origin, start) is some(run) { return run }
  fail calls.forbidden("Your table doesn't hold those bundles. They may have been handed on.")
}

// Returns none if the question is another table's.
pub fn question_text(db: State, user: User, question: Question) -> Text? {
  claim if result is not none {
    user.role >= Role.supervisor.rank() or db.seats.row(user.id) == some(question.table)
  }

  if not is_supervisor(user) and not db.leads(user.id, question.table) { return none }
  Text(try question.text.read(private_rows.read_as("{question.table}")))
}

// Anyone else gets the same refusal as for a question that's gone, so they can't tell that it
// exists.
pub fn own_question(db: State, user: User, id: Str) -> Question {
  if db.questions.get(id) is some(question) and db.leads(user.id, question.table) {
    return question
  }

  fail calls.not_found("Your table has no such question. It may have been withdrawn.")
}
