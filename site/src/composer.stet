// The dialog in which a supervisor writes an instruction.
import icons { Icon }
import widgets/dialog
import widgets/toasts
import ../../src/instructions { Notice }
import ../../src/questions { Asked }
import ./layout { Field }

pub view NewInstructionButton(waiting: [Asked] = []) {
  var is_writing = false

  <button class="primary" on.click={@is_writing = true}>
    <Icon name={icons.megaphone}/>"New instruction"
  </button>
  if @is_writing {
    <Composer waiting={waiting} on.close={@is_writing = false}/>
  }
}

// `waiting` has the questions that it may answer, and `answering` is the id of the one it began
// from.
pub view Composer(
  waiting: [Asked] = [],
  answering: Text? = none,
  replacing: Notice? = none,
  on.close,
) {
  var has_begun = false

  <dialog.AlertDialog
    aria-label="Write an instruction"
    class="composer"
    on.close={
      if @has_begun and not await agrees_to_discard() { return }
      await on.close()
    }
  >
    // allow(unchecked-edit): This only adds an instruction, whatever it starts from.
    <form
      on.input={@has_begun = true}
      on.submit={
        number = await Server.instructions.issue(replacing?.number, form)
        toasts.show("Instruction {number} has gone to every table.", kind: :success)
        on.close()
      }
    >
      <h2>"Tell the whole hall"</h2>
      if replacing is some(older) {
        <p class="alert warning">
          "This ends instruction {older.number}, and takes it off every table's list. If those bundles still need another look, choose “Yes, look again”."
        </p>
      }
      <QuestionChoices waiting={waiting} answering={answering}/>
      <Field
        label="Instruction"
        name="headline"
        value={replacing?.wording.headline else ""}
        required
        autofocus
        autocomplete="off"
      />
      <label>
        "More detail (optional)"
        <textarea name="details" value={replacing?.wording.details else ""} rows="2"></textarea>
      </label>
      <ReachChoice/>
      <footer>
        <button class="primary">"Send to the hall"</button>
        <button type="button" on.click={on.close()}>"Cancel"</button>
      </footer>
    </form>
  </dialog.AlertDialog>
}

fn agrees_to_discard() -> Bool {
  await dialog.confirm(
    "Discard this instruction?",
    accept: "Discard",
    decline: "Keep writing",
    is_destructive: true,
  )
}

// A question stays here once it's been offered. If it dropped out when someone else answered it,
// the form wouldn't name it, and the server couldn't refuse a second answer.
view QuestionChoices(waiting: [Asked], answering: Text?) {
  var offered: List<Asked> = waiting

  task offer_new_questions {
    restart on waiting

    @offered.append(waiting.filter(asked => not @offered.any(it => it.id == asked.id)))
  }

  <fieldset name="answers" class="choices" hidden={@offered.is_empty()}>
    <legend>"Which questions does this answer?"</legend>
    for asked in @offered {
      <label>
        <input type="checkbox" name="answers" value={asked.id} checked={asked.id == answering}/>
        <span>
          <strong>"Table {asked.table}"</strong>
          <small class="as-typed">{asked.text}</small>
          if not waiting.any(it => it.id == asked.id) {
            <span class="warning" role="status">
              "That question has just been answered or withdrawn."
            </span>
          }
        </span>
      </label>
    }
  </fieldset>
}

// Neither is chosen at first, since a tired supervisor would send a default without meaning it.
view ReachChoice() {
  <fieldset name="reach" class="choices">
    <legend>"Does it apply to work already done?"</legend>
    <label>
      <input type="radio" name="reach" value="work_done" required/>
      <span>
        <strong>"Yes, look again"</strong>
        <small>"Every bundle that a table finished before hearing this goes on its list."</small>
      </span>
    </label>
    <label>
      <input type="radio" name="reach" value="from_now" required/>
      <span>
        <strong>"No, only from now on"</strong>
        <small>"Finished bundles stay as they are."</small>
      </span>
    </label>
  </fieldset>
}
