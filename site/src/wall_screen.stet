// The instructions in large type, for a projector at the front of the hall.
import browser
import icons { Icon }
import ../../src/instructions { Posting }
import ./layout { Layout }
import ./notice { NoticeCard }

const earlier_shown = 3
const tables_shown = 100
const tables_named = 12  // If more than this are waiting, each is just a number.

view WallScreen() at "/wall" in Layout {
  live board = await Server.instructions.board()
  live in_force = @board.filter(posting => posting.notice.replaced_by is none)
  var type_percent = 200
  var is_run_on = false

  task live { await Server.follow_changes() }

  // Nobody scrolls a projector, so this finds the largest type at which the whole wall fits. It has
  // to measure, since that depends on the letters, the line breaks and the computer's fonts.
  fn fit_type() {
    for joins_lines in [false, true] {
      for tenths in reverse 8..=20 {
        (@is_run_on, @type_percent) = (joins_lines, 10 * tenths)
        await next_draw()
        if fits_window() { return }
      }
    }
  }

  task keep_fitting {
    restart on @in_force

    loop {
      await fit_type()
      await Window.wait_for(["resize"])
    }
  }

  <title>"Wall display"</title>
  <main class="wall dark">
    <div class="row">
      <h1 class="eyebrow"><Icon name={icons.megaphone}/>"Latest instruction"</h1>
      <a class="end" href="/instructions">"Leave the wall display"</a>
    </div>
    if @in_force.first() is some(latest) {
      <div class="latest" class.run-on={@is_run_on} style.font-size="{@type_percent}%">
        <NoticeCard notice={latest.notice}/>
      </div>
    } else {
      <p class="latest muted">"No instructions yet"</p>
    }
    <TablesBehind in_force={@in_force}/>
    <div class="earlier" style.font-size="{min(100, @type_percent * 7 / 10)}%">
      for i, posting in @in_force if 1 <= i <= earlier_shown key posting.notice.number {
        <NoticeCard notice={posting.notice}/>
      }
    </div>
  </main>
}

fn fits_window() -> Bool {
  root = document.element("html")
  root.scroll_height <= root.client_height
}

view TablesBehind(in_force: [Posting]) {
  live behind = tables_behind(in_force)
  live is_crowded = @behind.size > tables_named

  if in_force.is_empty() { return }
  <div class="behind" class.crowded={@is_crowded}>
    if @behind.is_empty() {
      <strong class="success">"Every table has acknowledged"</strong>
    } else if @is_crowded {
      <strong>"These tables, please acknowledge"</strong>
      for i, table in @behind if i < tables_shown key table {
        <span class="table-tile">"{table}"</span>
      }
      if @behind.size > tables_shown {
        <strong class="more-tables">"and {@behind.size - tables_shown} more"</strong>
      }
    } else {
      <strong>"Please acknowledge"</strong>
      for table in @behind { <span class="table-tile">"Table {table}"</span> }
    }
  </div>
}

fn tables_behind(postings: [Posting]) -> List<Int> {
  var tables = List<Int>()
  for table in postings.flat_map(posting => posting.waiting_for) {
    if not tables.has(table) { tables.push(table) }
  }

  tables.sorted()
}
