// What each person's first screen shows.
import server/backend { User }
import ./access
import ./hall { Overview }
import ./roles { Role }
import ./state { State }
import ./worksheet { Worksheet }

pub type Home = whole_hall(Overview) | own_table(Worksheet) | waiting

export query screen(user: User, db: State) -> Home {
  spec is_in_charge = user.role >= Role.supervisor.rank()
  spec seat = db.seats.row(user.id)
  claim if succeeds {
    match result {
      :whole_hall(overview) => is_in_charge and overview.is_true_of(db)
      :own_table(sheet) => not is_in_charge and seat is some(own) and sheet.is_true_of(db, own)
      :waiting => not is_in_charge and seat is none
    }
  }

  claim fails == (not is_in_charge and seat is some(own) and db.tables.row(own) is none)

  if access.is_supervisor(user) { return :whole_hall(hall.overview(db, user)) }
  table = db.seats.get(user.id) else return :waiting
  :own_table(worksheet.build(db, user, table))
}
