// Drawings of where each of a table's bundles stands.
import ../../share/phrases
import ../../src/progress { Mark, Progress }

table meaning(mark: Mark) -> Str {
  :needs_look   => "Needs another look"
  :ticked_off   => "Ticked off"
  :finished     => "Finished"
  :not_reported => "Not reported yet"
}

fn described(marks: [Mark]) -> Text {
  Mark.all.map(mark => "{meaning(mark)}: {marks.count(it => it == mark)}").join(". ")
}

// A numbered square for each bundle, run by run.
pub view BundleMap(table: Int, runs: [Progress]) {
  live is_plain = phrases.is_plain(table, runs.map(it => it.run))

  for Progress { run, marks } in runs key (run.origin, run.start) {
    if not @is_plain {
      <small class="run-name muted">{phrases.capitalized(phrases.run_name(table, run))}</small>
    }
    <div class="bundle-map" role="img" aria-label={described(marks)}>
      for i, mark in marks key i {
        <span class="mark-{mark.name}" data-tip={meaning(mark)}>"{run.first_bundle + i}"</span>
      }
    </div>
  }
}

// The same in one line, for a table's card.
pub view BundleStrip(runs: [Progress]) {
  live marks = runs.flat_map(it => it.marks)

  <div
    class="bundle-strip"
    class.dense={@marks.size > 60}
    role="img"
    aria-label={described(@marks)}
  >
    for i, mark in @marks key i { <span class="mark-{mark.name}"></span> }
  </div>
}

pub view Legend() {
  <p class="legend">
    for mark in Mark.all {
      <small class="muted"><span class="mark-{mark.name}"></span>{meaning(mark)}</small>
    }
  </p>
}
