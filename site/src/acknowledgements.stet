// The instructions that a table has yet to acknowledge, and those that it has.
import editing { Draft }
import icons { Icon }
import locale
import ../../share/phrases
import ../../src/acknowledging
import ../../src/instructions { Notice }
import ../../src/worksheet { Heard, Worksheet }
import ./layout { Field }
import ./notice { NoticeCard }

pub view UnheardCard(sheet: Worksheet, notice: Notice) {
  <div class="unheard" id="unheard-{notice.number}">
    <div class="stack" role="alert">
      <p class="eyebrow">
        <Icon name={icons.megaphone}/> if sheet.is_mine {
          "Stop and read this to your table"
        } else {
          "Not acknowledged yet"
        }
      </p>
      <NoticeCard notice={notice}/>
    </div>
    if sheet.is_mine {
      <AcknowledgeForm sheet={sheet} instruction={notice.number}/>
    }
  </div>
}

// The field starts blank, so that the leader has to look at their bundles.
view AcknowledgeForm(sheet: Worksheet, instruction: Int) {
  <form on.submit={await Server.acknowledging.acknowledge(sheet.number, instruction, form)}>
    <div>
      <label>
        "Last bundle finished"
        <input
          name="last_finished"
          aria-label="Last bundle finished before instruction {instruction}"
          inputmode="numeric"
          autocomplete="off"
          required
        />
      </label>
    </div>
    <button class="primary" aria-label="Acknowledge instruction {instruction}">
      "Acknowledge"
    </button>
    <small class="muted">
      if sheet.furthest_bundle == 0 {
        "Enter 0 if you've finished none. "
      } else {
        "You last reported bundle {sheet.furthest_bundle}. "
      }
      "If a bundle is open, start it again."
    </small>
  </form>
}

pub view HeardList(sheet: Worksheet) {
  <div class="stack">
    <h2>"Instructions heard"</h2>
    if sheet.heard.is_empty() {
      <p class="muted">"None yet. A new instruction will appear at the top of this screen."</p>
    }
    for heard in sheet.heard key heard.notice.number {
      <HeardCard table={sheet.number} is_mine={sheet.is_mine} heard={heard}/>
    }
  </div>
}

view HeardCard(table: Int, is_mine: Bool, heard: Heard) {
  var is_correcting = false

  <NoticeCard notice={heard.notice} class="card compact">
    <div class="heard">
      <p>
        <strong>"Heard {phrases.when_heard(heard.last_finished)}"</strong>
        <small class="muted">"{locale.moment_time(heard.at)} · {heard.by}"</small>
        if heard.correction is some(latest) {
          <small class="muted">"Corrected at {locale.moment_time(latest.at)} · {latest.by}"</small>
        }
      </p>
      if is_mine and not @is_correcting {
        <button
          class="ghost small"
          aria-label="Correct the bundle for instruction {heard.notice.number}"
          on.click={@is_correcting = true}
        >
          <Icon name={icons.pencil}/>"Correct"
        </button>
      }
    </div>
    if @is_correcting {
      <CorrectionForm table={table} heard={heard} on.close={@is_correcting = false}/>
    }
  </NoticeCard>
}

view CorrectionForm(table: Int, heard: Heard, on.close) {
  var draft = Draft.of(heard.last_finished)

  <form
    edits={edit @draft}
    key={heard.notice.number}
    on.submit={
      await Server.acknowledging.correct(table, heard.notice.number, form)
      on.close()
    }
  >
    <Field
      label="The last bundle finished was"
      value={edit @draft}
      inputmode="numeric"
      required
      autofocus
    />
    <footer>
      <button class="primary">"Save"</button>
      <button type="button" on.click={on.close()}>"Cancel"</button>
    </footer>
  </form>
}
