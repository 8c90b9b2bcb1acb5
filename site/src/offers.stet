// What a form offers. That follows the hall until someone begins to fill the form in. From then on
// its default stays and no choice is taken away, so that a change by someone else can't leave what
// was typed being about something else. It's for the save to refuse a choice that's gone.
pub helper offer<T: Owned + Copy + Key>(current: List<T>) {
  var begun_with: T? = none
  var kept = List<T>()

  pub live default: T? = if @begun_with is none { current.first() } else { @begun_with }

  pub live choices: List<T> = if @begun_with is some(first) {
    Set.of([first] + @kept + current).into_list()
  } else {
    current
  }

  // If `begin` changed this list itself, the page wouldn't put the typing back after a reload.
  task keep_choices {
    restart on @choices

    @kept = @choices
  }

  // Call this at each of the form's `on.input` events.
  pub fn begin() { @begun_with = @default }

  // For a form that was begun on an earlier visit, when its default was this.
  pub fn resume(earlier: T) { @begun_with = earlier }

  pub fn reset() { @begun_with = none }
}
