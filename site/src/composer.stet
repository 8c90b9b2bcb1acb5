// The dialog in which a supervisor writes an instruction.
import icons { Icon }
import widgets/dialog
import widgets/toasts
import ../../src/instructions
import ./layout { Field }

pub view NewInstructionButton() {
  var is_writing = false

  <button class="primary" on.click={@is_writing = true}>
    <Icon name={icons.megaphone}/>"New instruction"
  </button>
  if @is_writing { <Composer on.close={@is_writing = false}/> }
}

pub view Composer(on.close) {
  <dialog.AlertDialog aria-label="Write an instruction" class="composer" on.close={on.close()}>
    <form
      on.submit={
        number = await Server.instructions.issue(form)
        toasts.show("Instruction {number} has gone to every table.", kind: :success)
        on.close()
      }
    >
      <h2>"Tell the whole hall"</h2>
      <Field label="Instruction" name="headline" required autofocus autocomplete="off"/>
      <label>"More detail (optional)" <textarea name="details" rows="2"></textarea></label>
      <ReachChoice/>
      <footer>
        <button class="primary">"Send to the hall"</button>
        <button type="button" on.click={on.close()}>"Cancel"</button>
      </footer>
    </form>
  </dialog.AlertDialog>
}

// Neither is chosen at first, since a tired supervisor would send a default without meaning it.
view ReachChoice() {
  <fieldset name="reach" class="choices">
    <legend>"Does it apply to work already done?"</legend>
    <label>
      <input type="radio" name="reach" value="work_done" required/>
      <span>
        <strong>"Yes, look again"</strong>
        <small>"Every bundle that a table finished before hearing this goes on its list."</small>
      </span>
    </label>
    <label>
      <input type="radio" name="reach" value="from_now" required/>
      <span>
        <strong>"No, only from now on"</strong>
        <small>"Finished bundles stay as they are."</small>
      </span>
    </label>
  </fieldset>
}
