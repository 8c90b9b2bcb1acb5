// The supervisor's instructions to the whole hall.
import server/backend { Staff, Tx, User }
import ./access
import ./account
import ./rows { Instruction, Stamp, Wording }
import ./state { State }

// An instruction as the hall reads it.
pub data Notice { key number: Int, wording: Wording, author: Text, issued: Moment }

pub fn notice(db: State, number: Int, saved: Instruction) -> Notice {
  Notice {
    number,
    wording: saved.wording,
    author: account.name_of(db, saved.stamp.by),
    issued: saved.stamp.at,
  }
}

// Gives the newest instruction first.
export query board(user: User, db: State) -> List<Notice> {
  access.check_in_hall(db, user)
  db.instructions.all().reversed().map(row => notice(db, row.key(), row.value()))
}

// Returns the new instruction's number.
export mutation issue(_: Staff, edit db: State, edit tx: Tx, wording: Wording) -> Int {
  number = db.instructions.size() + 1
  stamp = Stamp { by: tx.user_id, at: tx.now }
  db.instructions.insert(number, Instruction { wording, stamp })
  number
}
