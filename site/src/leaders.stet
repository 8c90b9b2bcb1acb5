// The names of a table's leaders, as several screens show them.
import locale

pub view Leaders(names: [Text]) {
  if names.is_empty() {
    <span class="leaders danger">"No leader"</span>
  } else {
    <span class="leaders">{locale.list(names)}</span>
  }
}
