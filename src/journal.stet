// The record of the night: who did what and when, for a count that may be challenged later.
import csv
import fields
import text_search
import extra/data_table { Query }
import server/backend { Staff, Tx }
import server/http
import server/sheets
import ../share/phrases { place_name }
import ./account
import ./rows { Entry, Stamp }
import ./state { database, State }

pub fn write(edit db: State, tx: Tx, table: Int?, what: Str) {
  stamp = Stamp { by: tx.user_id, at: tx.now }
  who = identified(db, tx, tx.user_id)
  db.journal.insert(db.journal.size() + 1, Entry { table, what, stamp, who })
}

// People choose their own names, so it takes their address to say who they are.
pub fn identified(db: State, tx: Tx, user_id: Str) -> Text {
  member = tx.members.get(user_id) else panic("whoever acts or has a table has an account")
  "{account.name_of(db, user_id)} ({member.name})"
}

pub data Line { key number: Int, at: Moment, table: Int?, who: Text, what: Text }

pub Line is fields.Fields

fn lines(db: State) -> List<Line> {
  db.journal.all().map(row => {
    Entry { table, what, stamp, who } = row.value()
    Line {
      number: row.key(),
      at: stamp.at,
      table,
      who: who else account.name_of(db, stamp.by),
      what,
    }
  })
}

// Gives the newest line first.
export query page(_: Staff, db: State, query: Query) -> data_table.ServerPage<Line> {
  (words, tables) = (query.search_words(), query.filter_values("place"))
  var found = lines(db).reversed()
  found.retain(line => tables.is_empty() or (line.table is some(table) and tables.has("{table}")))

  // Otherwise a search for bundle 3 would find every line under table 3.
  names_place = words.has("table") or words.has("hall")
  found.retain(line => {
    place = if names_place { place_name(line.table) } else { "" }
    words.all(word => text_search.contains("{place} {line.who} {line.what}", word))
  })

  query.page_of(found)
}

pub fn download(_: Staff, request: http.Request) -> http.Response {
  database.read(request, db => {
    var sheet = csv.Writer.for_people(',', [:words, :general, :words, :words])
    sheet.write_row(["Time (UTC)", "Table", "Who", "What"])
    for line in lines(db) {
      table = line.table.map(number => "{number}") else ""
      sheet.write_row(["{line.at}", table, line.who, line.what])
    }

    sheets.download("record.csv", sheet)
  })
}
