// Small views that several screens draw.
import locale

pub view Leaders(names: [Text]) {
  if names.is_empty() {
    <span class="leaders danger">"No leader"</span>
  } else {
    <span class="leaders">{locale.list(names)}</span>
  }
}
