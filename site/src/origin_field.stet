// The field in which a leader says at which table some bundles began.
import ../../src/worksheet { Worksheet }
import ./offers { offer }

// Gives the tables where this one's bundles began, with its own first. A closed table has just
// that.
pub fn origins_at(sheet: Worksheet) -> List<Int> {
  if sheet.runs.is_empty() { return [sheet.number] }
  Set.of(sheet.runs.map(it => it.run.origin)).into_list()
}

pub view OriginField(label: Str, table: Int, origins: offer<Int>, is_shown: Bool) {
  usual = origins.default else table

  if is_shown {
    <div>
      <label>
        {label}
        <select name="origin" value="{usual}">
          for origin in origins.choices.sorted_by(it => (it != table, it)) {
            <option value="{origin}">"Table {origin}"</option>
          }
        </select>
      </label>
    </div>
  } else {
    <input type="hidden" name="origin" value="{usual}"/>
  }
}
