// What each person's first screen shows.
import server/backend { User }
import ./access
import ./hall { Overview }
import ./state { State }
import ./worksheet { Worksheet }

pub type Home = whole_hall(Overview) | own_table(Worksheet) | waiting

export query screen(user: User, db: State) -> Home {
  if access.is_supervisor(user) { return :whole_hall(hall.overview(db, user)) }
  table = db.seats.get(user.id) else return :waiting
  :own_table(worksheet.build(db, user, table))
}
