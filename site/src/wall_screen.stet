// The instructions in large type, for a projector at the front of the hall.
import icons { Icon }
import ../../src/instructions { Posting }
import ../../src/rows { Wording }
import ./layout { Layout }
import ./notice { NoticeCard }

const earlier_shown = 3

view WallScreen() at "/wall" in Layout {
  live board = await Server.instructions.board()
  live in_force = @board.filter(posting => posting.notice.replaced_by is none)

  task live { await Server.follow_changes() }

  <title>"Wall display"</title>
  <main class="wall dark">
    <div class="row">
      <h1 class="eyebrow"><Icon name={icons.megaphone}/>"Latest instruction"</h1>
      <a class="end" href="/instructions">"Leave the wall display"</a>
    </div>
    if @in_force.first() is some(latest) {
      <div class="latest" style.font-size="{type_size(latest.notice.wording).round_to(2)}em">
        <NoticeCard notice={latest.notice}/>
      </div>
    } else {
      <p class="latest muted">"No instructions yet"</p>
    }
    <TablesBehind in_force={@in_force}/>
    <div class="earlier">
      for i, posting in @in_force if 1 <= i <= earlier_shown key posting.notice.number {
        <NoticeCard notice={posting.notice}/>
      }
    </div>
  </main>
}

// Nobody scrolls a projector, so a long instruction gets smaller type. The result is in em.
fn type_size(wording: Wording) -> F64 {
  // These count characters of detail at 1 em. A headline's are twice as high and wide, and a line
  // break can waste most of a line.
  room = 1_700.0
  needed = 4 * wording.headline.char_count()
    + wording.details.char_count()
    + 100 * wording.details.lines().size
  min(2.0, (room / F64(needed)).sqrt())
}

view TablesBehind(in_force: [Posting]) {
  live behind = tables_behind(in_force)

  if in_force.is_empty() { return }
  <div class="behind">
    if @behind.is_empty() {
      <strong class="success">"Every table has acknowledged"</strong>
    } else {
      <strong>"Please acknowledge"</strong>
      for table in @behind { <span class="table-tile">"Table {table}"</span> }
    }
  </div>
}

fn tables_behind(postings: [Posting]) -> List<Int> {
  var tables = List<Int>()
  for table in postings.flat_map(posting => posting.waiting_for) {
    if not tables.has(table) { tables.push(table) }
  }

  tables.sorted()
}
