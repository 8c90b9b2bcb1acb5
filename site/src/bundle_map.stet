// Drawings of where each of a table's bundles stands.
import ../../src/progress { Mark, Progress }

table meaning(mark: Mark) -> Str {
  :needs_look   => "Needs another look"
  :ticked_off   => "Ticked off"
  :finished     => "Finished"
  :not_reported => "Not reported yet"
}

fn described(marks: [Mark]) -> Text {
  Mark.all.map(mark => "{meaning(mark)}: {marks.count(it => it == mark)}").join(". ")
}

// A numbered square for each bundle.
pub view BundleMap(standing: Progress) {
  <div class="bundle-map" role="img" aria-label={described(standing.marks)}>
    for i, mark in standing.marks key i {
      <span class="mark-{mark.name}" data-tip={meaning(mark)}>"{standing.first_bundle + i}"</span>
    }
  </div>
}

// The same in one line, for a table's card.
pub view BundleStrip(standing: Progress) {
  <div
    class="bundle-strip"
    class.dense={standing.marks.size > 60}
    role="img"
    aria-label={described(standing.marks)}
  >
    for i, mark in standing.marks key i { <span class="mark-{mark.name}"></span> }
  </div>
}

pub view Legend() {
  <p class="legend">
    for mark in Mark.all {
      <small class="muted"><span class="mark-{mark.name}"></span>{meaning(mark)}</small>
    }
  </p>
}
