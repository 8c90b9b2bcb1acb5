// Who may see and do what. Queries and mutations get their rows from these functions, and don't
// test the user themselves. An export that takes `Staff` is for supervisors and admins alone.
import calls
import server/backend { User }
import ./roles { Role }
import ./rows { CountingTable }
import ./state { State }

pub fn is_supervisor(user: User) -> Bool { user.role >= Role.supervisor.rank() }

pub fn is_admin(user: User) -> Bool { user.role >= Role.admin.rank() }

// Anyone can make an account, so it takes a table or a supervisor's role to see the count at all.
pub fn check_in_hall(db: State, user: User) {
  claim succeeds == (user.role >= Role.supervisor.rank() or db.seats.row(user.id) is not none)

  if not is_supervisor(user) and not db.seats.has(user.id) {
    fail calls.forbidden("You'll see the count once the supervisor has given you a table.")
  }
}

pub fn table_to_see(db: State, user: User, table: Int) -> CountingTable {
  if not is_supervisor(user) and not db.leads(user.id, table) {
    fail calls.forbidden("Only table {table}'s leaders and the supervisors can see it.")
  }

  db.tables.get(table) else fail calls.not_found("There's no table {table}.")
}

// Being a supervisor isn't enough here, since only those at a table know what it has done.
pub fn own_table(db: State, user: User, table: Int) -> CountingTable {
  claim succeeds == (db.seats.row(user.id) == some(table) and db.tables.row(table) is not none)

  if not db.leads(user.id, table) {
    fail calls.forbidden("Only table {table}'s leaders can do that.")
  }

  table_to_see(db, user, table)
}
