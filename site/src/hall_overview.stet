// A supervisor's first screen: who is behind, what's left to look at, and who is waiting on them.
import icons { Icon }
import ../../share/phrases
import ../../src/hall { Overview, TableSummary }
import ./bundle_map { BundleStrip, Legend }
import ./composer { NewInstructionButton }
import ./leaders { Leaders }
import ./notice { NoticeCard }
import ./open_questions { OpenQuestions }

pub view HallOverview(overview: Overview) {
  <title>"The hall"</title>
  <header>
    <h1>"The hall"</h1>
    if not overview.tables.is_empty() { <NewInstructionButton waiting={overview.open_questions}/> }
  </header>
  if overview.tables.is_empty() {
    <EmptyHall/>
  } else {
    <Figures overview={overview}/>
    <div class="main-and-side side-first">
      <div class="stack">
        <div class="row">
          <h2>"Tables"</h2><a class="end" href="/bundles">"See every listed bundle"</a>
        </div>
        <div class="table-cards">
          for summary in overview.tables { <TableCard summary={summary}/> }
        </div>
        <Legend/>
      </div>
      <div class="stack sections">
        <OpenQuestions waiting={overview.open_questions} in_force={overview.in_force}/>
        if overview.in_force.last() is some(latest) {
          <div class="stack wide-only">
            <h2>"Latest instruction"</h2>
            <NoticeCard notice={latest} class="card compact"/>
          </div>
        }
      </div>
    </div>
  }
}

view EmptyHall() {
  <div class="empty card">
    <Icon name={icons.layout_grid}/>
    <h2>"The hall has no tables yet"</h2>
    <p>"Add each table with its bundles, and then give it a leader on the People screen."</p>
    <a class="button primary" href="/tables">"Set up the tables"</a>
  </div>
}

view Figures(overview: Overview) {
  live behind = overview.tables.count(it => not it.unheard.is_empty())

  if overview.is_clear {
    <div class="alert success" role="status">
      <Icon name={icons.circle_check}/>
      <p>
        <strong>"All clear."</strong>
        " Every open table has heard every instruction, no bundle needs another look, and nobody is waiting for an answer."
      </p>
    </div>
  }
  <dl class="stats">
    <div><dt>"Tables yet to acknowledge"</dt><dd>"{@behind} of {overview.tables.size}"</dd></div>
    <div>
      <dt>"Bundles needing another look"</dt>
      <dd>{overview.tables.sum(it => it.recheck_count).with_commas()}</dd>
    </div>
    <div><dt>"Questions waiting"</dt><dd>"{overview.open_questions.size}"</dd></div>
  </dl>
}

view TableCard(summary: TableSummary) {
  <a
    class="table-card card compact"
    class.behind={not summary.unheard.is_empty()}
    href="/tables/{summary.number}"
  >
    <div>
      <h3>"Table {summary.number}"</h3>
      <small class="muted">
        if not summary.area.is_blank() { "{summary.area} · " }
        <Leaders names={summary.leaders}/>
      </small>
    </div>
    if not summary.progress.is_empty() { <BundleStrip runs={summary.progress}/> }
    <div class="statuses">
      if not summary.unheard.is_empty() {
        <span class="status danger">
          "Hasn't acknowledged {phrases.numbered("instruction", summary.unheard)}"
        </span>
      }
      if summary.progress.is_empty() {
        <span class="status">"Closed"</span>
      } else if summary.recheck_count > 0 {
        <span class="status warning">
          "{summary.recheck_count.with_noun("bundle", "bundles")} to look at"
        </span>
      } else if summary.unheard.is_empty() {
        <span class="status success">"Up to date"</span>
      }
    </div>
  </a>
}
