// The dialog in which a supervisor hands a table's bundles to another.
import calls { Seen }
import icons { Icon }
import widgets/dialog
import widgets/toasts
import ../../share/phrases { capitalized, run_name }
import ../../share/runs { Run }
import ../../src/handing_on { Handover, Proposal }
import ../../src/rows { BundleNumber, TableNumber }
import ./layout { Field }
import ./offers

pub view HandOnButton(giver: Int, held: [Run]) {
  var is_handing = false

  if not held.is_empty() {
    <button on.click={@is_handing = true}>
      <Icon name={icons.arrow_right_left}/>"Hand bundles on"
    </button>
  }
  if @is_handing {
    <HandingDialog giver={giver} held={held} on.close={@is_handing = false}/>
  }
}

fn choice_of(run: Run) -> Text { "{run.origin}/{run.start}" }

view HandingDialog(giver: Int, held: List<Run>, on.close) {
  live runs = offers.offer(held)

  // A run may have been cut short since it was offered, so each is named as it last was.
  live names = Map.of(@runs.choices + held, run => (choice_of(run), run_name(giver, run)))

  fn hand_on(choice: Text, from_bundle: BundleNumber?, taker: TableNumber) {
    run = held.first_where(it => choice_of(it) == choice)
      else fail calls.invalid("Table {giver} no longer holds that run.")
    proposal = Proposal { giver, origin: run.origin, start: run.start, from_bundle, taker }
    handover = await Server.handing_on.preview(proposal)
    if not await agrees_to(handover) { return }

    // allow(unchecked-edit): This is what the question showed, and no refresh changes it.
    await Server.handing_on.hand_on(Seen.of(handover))
    toasts.show("Table {taker} now holds {run_name(taker, handover.going)}.", kind: :success)
    await on.close()
  }

  <dialog.Dialog aria-label="Hand on table {giver}'s bundles" on.close={on.close()}>
    // allow(unchecked-edit): Its fields only say which bundles, and replace nothing that's saved.
    <form on.input={@runs.begin()} on.submit={await hand_on(form)}>
      <h2>"Hand bundles to another table"</h2>
      <div>
        <label>
          "Run"
          <select name="choice" value={@runs.default.map(choice_of) else ""} required>
            for choice, name in @names key choice {
              <option value={choice}>{capitalized(name)}</option>
            }
          </select>
        </label>
      </div>
      <Field
        label="From bundle (optional)"
        name="from_bundle"
        placeholder="The whole run"
        inputmode="numeric"
        autocomplete="off"
      />
      <Field label="To table" name="taker" inputmode="numeric" autocomplete="off" required/>
      <footer>
        <button class="primary">"Continue"</button>
        <button type="button" on.click={on.close()}>"Cancel"</button>
      </footer>
    </form>
  </dialog.Dialog>
}

fn agrees_to(handover: Handover) -> Bool {
  Proposal { giver, taker, .. } = handover.proposal
  listed = handover.listed_count.with_noun("bundle is", "bundles are")
  fate = if handover.closes_giver { "will close" } else { "will stay open" }
  await dialog.confirm(
    "Hand {run_name(giver, handover.going)} on to table {taker}?",
    detail: "Of those, {listed} listed for another look. Table {giver} {fate}.",
    accept: "Hand them on",
    decline: "Go back",
  )
}
