// The dialog in which a supervisor writes an instruction.
import icons { Icon }
import widgets/dialog
import widgets/toasts
import ../../share/phrases
import ../../src/instructions { Notice }
import ../../src/letting_go
import ../../src/questions { Asked }
import ../../src/rows { Reach }
import ./layout { Field }
import ./offers

pub view NewInstructionButton(waiting: [Asked] = []) {
  var is_writing = false

  <button class="primary" on.click={@is_writing = true}>
    <Icon name={icons.megaphone}/>"New instruction"
  </button>
  if @is_writing {
    <Composer waiting={waiting} on.close={@is_writing = false}/>
  }
}

// `waiting` has the questions that it may answer, and `answering` is the id of the one it began
// from.
pub view Composer(
  waiting: [Asked] = [],
  answering: Text? = none,
  replacing: Notice? = none,
  on.close,
) {
  var has_begun = false
  var reach: Reach? = none

  <dialog.AlertDialog
    aria-label="Write an instruction"
    class="composer"
    on.close={
      if @has_begun and not await agrees_to_discard() { return }
      await on.close()
    }
  >
    // allow(unchecked-edit): This only adds an instruction, whatever it starts from.
    <form
      on.input={@has_begun = true}
      on.submit={
        number = await Server.instructions.issue(replacing?.number, form)
        toasts.show("Instruction {number} has gone to every table.", kind: :success)
        on.close()
      }
    >
      <h2>"Tell the whole hall"</h2>
      if replacing is some(older) {
        <p class="alert warning">
          "This ends instruction {older.number}, and takes it off every table's list. If those bundles still need another look, choose “Yes, look again”."
        </p>
      }
      <QuestionChoices waiting={waiting} answering={answering}/>
      <Field
        label="Instruction"
        name="headline"
        value={replacing?.wording.headline else ""}
        required
        autofocus
        autocomplete="off"
      />
      <label>
        "More detail (optional)"
        <textarea name="details" value={replacing?.wording.details else ""} rows="2"></textarea>
      </label>
      <ReachChoice on.choose={@reach = value}/>
      if replacing is some(older) {
        <LettingGoChoice instruction={older.number} is_from_now={@reach == :from_now}/>
      }
      <footer>
        <button class="primary">"Send to the hall"</button>
        <button type="button" on.click={on.close()}>"Cancel"</button>
      </footer>
    </form>
  </dialog.AlertDialog>
}

fn agrees_to_discard() -> Bool {
  await dialog.confirm(
    "Discard this instruction?",
    accept: "Discard",
    decline: "Keep writing",
    is_destructive: true,
  )
}

// What never changes about a question, so that it isn't offered twice.
data Choice { key id: Text, table: Int, text: Text }

// A question stays here once it's been offered. If it dropped out when someone else answered it,
// the form wouldn't name it, and the server couldn't refuse a second answer.
view QuestionChoices(waiting: [Asked], answering: Text?) {
  live offered =
    offers.kept_choices(waiting.map(it => Choice { id: it.id, table: it.table, text: it.text }))

  <fieldset name="answers" class="choices" hidden={@offered.all.is_empty()}>
    <legend>"Which questions does this answer?"</legend>
    for asked in @offered.all {
      <label>
        <input type="checkbox" name="answers" value={asked.id} checked={asked.id == answering}/>
        <span>
          <strong>"Table {asked.table}"</strong>
          <small class="as-typed">{asked.text}</small>
          if not waiting.any(it => it.id == asked.id) {
            <span class="warning" role="status">
              "That question has just been answered or withdrawn."
            </span>
          }
        </span>
      </label>
    }
  </fieldset>
}

// Neither is chosen at first, since a tired supervisor would send a default without meaning it.
view ReachChoice(on.choose: Reach) {
  <fieldset name="reach" class="choices">
    <legend>"Does it apply to work already done?"</legend>
    <label>
      <input
        type="radio"
        name="reach"
        value="work_done"
        required
        on.change={on.choose(:work_done)}
      />
      <span>
        <strong>"Yes, look again"</strong>
        <small>"Every bundle that a table finished before hearing this goes on its list."</small>
      </span>
    </label>
    <label>
      <input type="radio" name="reach" value="from_now" required on.change={on.choose(:from_now)}/>
      <span>
        <strong>"No, only from now on"</strong>
        <small>"Finished bundles stay as they are."</small>
      </span>
    </label>
  </fieldset>
}

// The box isn't `required`, since only the server knows what's outstanding at the time of sending.
view LettingGoChoice(instruction: Int, is_from_now: Bool) {
  live at_stake = Server.letting_go.at_stake(instruction)

  left = @at_stake else return

  if not is_from_now or (left.bundle_count == 0 and left.waiting_for.is_empty()) { return }
  <div class="choices">
    <p class="alert warning at-stake" role="status">
      "{left.bundle_count.with_noun("bundle is", "bundles are")} listed for instruction {instruction}"
      if not left.waiting_for.is_empty() {
        verb = if left.waiting_for.size == 1 { "has" } else { "have" }
        ", and {phrases.numbered("table", left.waiting_for)} {verb} yet to acknowledge it"
      }
      "."
    </p>
    <label><input type="checkbox" name="lets_go"/>"Let these go without another look"</label>
  </div>
}
