// The instructions that a table has yet to acknowledge, and those that it has.
import icons { Icon }
import locale
import ../../share/phrases
import ../../src/acknowledging
import ../../src/instructions { Notice }
import ../../src/worksheet { Heard, Worksheet }
import ./notice { NoticeCard }

pub view UnheardCard(sheet: Worksheet, notice: Notice) {
  <div class="unheard">
    <div class="stack" role="alert">
      <p class="eyebrow">
        <Icon name={icons.megaphone}/> if sheet.is_mine {
          "Stop and read this to your table"
        } else {
          "Not acknowledged yet"
        }
      </p>
      <NoticeCard notice={notice}/>
    </div>
    if sheet.is_mine {
      <AcknowledgeForm sheet={sheet} instruction={notice.number}/>
    }
  </div>
}

// The field starts blank, so that the leader has to look at their bundles.
view AcknowledgeForm(sheet: Worksheet, instruction: Int) {
  <form on.submit={await Server.acknowledging.acknowledge(sheet.number, instruction, form)}>
    <div>
      <label>
        "Last bundle finished"
        <input
          name="last_finished"
          aria-label="Last bundle finished before instruction {instruction}"
          inputmode="numeric"
          autocomplete="off"
          required
        />
      </label>
    </div>
    <button class="primary" aria-label="Acknowledge instruction {instruction}">
      "Acknowledge"
    </button>
    <small class="muted">
      if sheet.furthest_bundle == 0 {
        "Enter 0 if you've finished none. "
      } else {
        "You last reported bundle {sheet.furthest_bundle}. "
      }
      "If a bundle is open, start it again."
    </small>
  </form>
}

pub view HeardList(sheet: Worksheet) {
  <div class="stack">
    <h2>"Instructions heard"</h2>
    if sheet.heard.is_empty() {
      <p class="muted">"None yet. A new instruction will appear at the top of this screen."</p>
    }
    for heard in sheet.heard key heard.notice.number { <HeardCard heard={heard}/> }
  </div>
}

view HeardCard(heard: Heard) {
  <NoticeCard notice={heard.notice} class="card compact">
    <p class="heard">
      <strong>"Heard {phrases.when_heard(heard.last_finished)}"</strong>
      <small class="muted">"{locale.moment_time(heard.at)} · {heard.by}"</small>
    </p>
  </NoticeCard>
}
