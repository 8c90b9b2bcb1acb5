// What a form offers. That follows the hall until someone begins to fill the form in. From then on
// its default stays and no choice is taken away, so that a change by someone else can't leave what
// was typed being about something else. It's for the save to refuse a choice that's gone.
import form_state

// The current choices, and while `is_keeping`, all that have been offered since, oldest first.
pub helper kept_choices<T: Owned + Copy + Key>(current: List<T>, is_keeping: Bool = true) {
  var earlier = List<T>()

  pub live all: List<T> = if is_keeping { Set.of(@earlier + current).into_list() } else { current }

  // If a field's handler changed this list, the page wouldn't put the typing back after a reload.
  task remember {
    restart on @all

    @earlier = @all
  }
}

// Some choices, of which the first is the default.
pub helper offer<T: Owned + Copy + Key>(current: List<T>) {
  var begun_with: T? = none
  live kept = kept_choices(current, is_keeping: @begun_with is not none)

  pub live default: T? = if @begun_with is none { current.first() } else { @begun_with }

  pub live choices: List<T> = if @begun_with is some(first) {
    Set.of([first] + @kept.all).into_list()
  } else {
    current
  }

  // Call this at each of the form's `on.input` events.
  pub fn begin() { @begun_with = @default }

  // Only `DefaultKeeper` calls this.
  pub fn resume(earlier: T) { @begun_with = earlier }

  pub fn reset() { @begun_with = none }
}

// ## Keeping a default through a reload
//
// A reload starts an offer afresh, and the page only puts back what was entered in fields. A form
// whose typing comes back would then have today's default, and not the one that it began with. So
// such a form draws a `DefaultKeeper`, and calls `begin_and_keep` in place of `begin`. That enters
// the default in a hidden field, and the offer resumes from it when the page puts it back.

pub action begin_and_keep(form_id: Text, offered: offer<Int>) {
  restart if running

  offered.begin()
  if offered.default is some(first) { await form_state.enter(form_id, "begun_with", "{first}") }
}

// If that default is no longer one of the options, the page quotes the typing in a notice instead.
pub view DefaultKeeper(offered: offer<Int>) {
  <select
    hidden
    name="begun_with"
    aria-label="Begun with"
    on.input={if value.to_int() is some(earlier) { offered.resume(earlier) }}
  >
    <option value=""></option>
    for choice in offered.choices { <option value="{choice}"></option> }
  </select>
}
