// Who may see and do what. Queries and mutations get their rows from these functions, and don't
// test the user themselves. An export that takes `Staff` is for supervisors and admins alone.
import calls
import server/backend { User }
import ./roles { Role }
import ./state { State }

pub fn is_supervisor(user: User) -> Bool { user.role >= Role.supervisor.rank() }

pub fn is_admin(user: User) -> Bool { user.role >= Role.admin.rank() }

// Anyone can make an account, so it takes a table or a supervisor's role to see the count at all.
pub fn check_in_hall(db: State, user: User) {
  claim succeeds == (user.role >= Role.supervisor.rank() or db.seats.row(user.id) is not none)

  if not is_supervisor(user) and not db.seats.has(user.id) {
    fail calls.forbidden("You'll see the count once the supervisor has given you a table.")
  }
}
