// What each person's first screen shows.
import server/backend { User }
import ./state { State }
import ./worksheet { Worksheet }

pub type Home = own_table(Worksheet) | waiting

export query screen(user: User, db: State) -> Home {
  table = db.seats.get(user.id) else return :waiting
  :own_table(worksheet.build(db, user, table))
}
