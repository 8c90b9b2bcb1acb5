// The tables' questions about doubtful papers.
import calls
import server/backend { Tx, User }
import server/private_rows { Private }
import ./access
import ./account
import ./rows { BundleNumber, Question, QuestionText, Stamp }
import ./state { State }

// A question as its table or a supervisor reads it.
pub data Asked { key id: Text, table: Int, bundle: Int?, text: Text, by: Text, at: Moment }

// Gives every question that this user may read, oldest first.
pub fn readable(db: State, user: User) -> List<Asked> {
  db.questions.all().to_list().filter_map(((id, saved)) => Asked {
    id,
    table: saved.table,
    bundle: saved.bundle,
    text: try access.question_text(db, user, saved),
    by: account.name_of(db, saved.stamp.by),
    at: saved.stamp.at,
  })
}

export mutation ask(
  user: User,
  edit db: State,
  edit tx: Tx,
  table: Int,
  text: QuestionText,
  bundle: BundleNumber?,
) {
  setup = access.own_table(db, user, table)
  if bundle is some(number) and not (setup.first_bundle <= number <= setup.last_bundle) {
    run = "{setup.first_bundle} to {setup.last_bundle}"
    fail calls.invalid("Your table has bundles {run}.", field: "bundle")
  }

  stamp = Stamp { by: tx.user_id, at: tx.now }
  db.questions.insert(tx.new_id(), Question {
    table,
    bundle,
    text: Private("{table}", text),
    stamp,
  })
}

export mutation withdraw(user: User, edit db: State, id: Text) {
  _ = access.own_question(db, user, id)
  db.questions.remove(id)
}
