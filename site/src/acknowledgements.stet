// The instructions that a table has yet to acknowledge, and those that it has.
import calls { Edit }
import editing { Draft }
import form_state
import icons { Icon }
import locale
import ../../share/phrases
import ../../share/runs { Run }
import ../../src/acknowledging { RunNumber }
import ../../src/instructions { Notice }
import ../../src/rows { LastFinished }
import ../../src/worksheet { HeldRun, Reported, Worksheet }
import ./layout { Field }
import ./list_watch { Listing, watcher }
import ./notice { NoticeCard }

pub view UnheardCard(sheet: Worksheet, notice: Notice, watch: watcher) {
  <div class="unheard" id="unheard-{notice.number}">
    <div class="stack" role="alert">
      <p class="eyebrow">
        <Icon name={icons.megaphone}/> if sheet.is_mine {
          "Stop and read this to your table"
        } else {
          "Not acknowledged yet"
        }
      </p>
      <NoticeCard notice={notice}/>
    </div>
    if sheet.is_mine {
      <AcknowledgeForm sheet={sheet} instruction={notice.number} watch={watch}/>
    }
  </div>
}

view AcknowledgeForm(sheet: Worksheet, instruction: Int, watch: watcher) {
  live awaiting = sheet.runs.filter(it => it.unheard.has(instruction))
  live held = sheet.runs.map(it => it.run)

  fn acknowledge(numbers: List<RunNumber>) {
    listings = numbers.map(it => Listing.of_run(it.origin, it.start, instruction, it.last_finished))
    await watch.save_own(
      listings,
      () => await Server.acknowledging.acknowledge(sheet.number, instruction, numbers),
    )
  }

  // allow(unchecked-edit): A number that's filled in is only a suggestion, and replaces nothing.
  <form on.submit={await acknowledge(form)}>
    for asked in @awaiting key (asked.run.origin, asked.run.start) {
      <RunField table={sheet.number} held={@held} instruction={instruction} asked={asked}/>
    }
    <button class="primary" aria-label="Acknowledge instruction {instruction}">
      "Acknowledge"
    </button>
    <small class="muted">
      if not phrases.is_plain(sheet.number, @held) {
        "Enter 0 for a run with none finished. "
      } else if @awaiting.first() is some(only) and only.furthest_bundle != 0 {
        "You last reported bundle {only.furthest_bundle}. "
      } else {
        "Enter 0 if you've finished none. "
      }
      "If a bundle is open, start it again."
    </small>
  </form>
}

// A form tells its rows apart by a number. A run's position won't do, since it changes when another
// is handed on. No bundle's number has over six digits, so no two runs share this one.
fn row_number(run: Run) -> Int { run.origin * 1_000_000 + run.start }

// The field starts blank, so that the leader has to look at their bundles, unless the run is
// already finished.
view RunField(table: Int, held: [Run], instruction: Int, asked: HeldRun) {
  live run = asked.run
  live row = row_number(@run)
  live is_plain = phrases.is_plain(table, held)
  live for_run = phrases.for_run(table, held, @run)

  <div class="run-field">
    <input type="hidden" name="numbers[{@row}].origin" value="{@run.origin}"/>
    <input type="hidden" name="numbers[{@row}].start" value="{@run.start}"/>
    <label>
      if @is_plain {
        "Last bundle finished"
      } else {
        <span>"Last finished of " <strong>{phrases.run_name(table, @run)}</strong></span>
      }
      <input
        name="numbers[{@row}].last_finished"
        aria-label="Last bundle finished before instruction {instruction}{@for_run}"
        value={if asked.furthest_bundle == @run.last_bundle { "{@run.last_bundle}" } else { "" }}
        inputmode="numeric"
        autocomplete="off"
        required
      />
    </label>
    if not @is_plain and asked.furthest_bundle != 0 {
      <small class="muted">"Last reported: {asked.furthest_bundle}"</small>
    }
  </div>
}

pub view HeardList(sheet: Worksheet, watch: watcher) {
  <div class="stack">
    <h2>"Instructions heard"</h2>
    if sheet.heard.is_empty() {
      <p class="muted">"None yet. A new instruction will appear at the top of this screen."</p>
    }
    for heard in sheet.heard key heard.notice.number {
      <NoticeCard notice={heard.notice} class="card compact">
        for report in heard.reports key (report.run.origin, report.run.start) {
          <ReportRow sheet={sheet} instruction={heard.notice.number} report={report} watch={watch}/>
        }
      </NoticeCard>
    }
  </div>
}

view ReportRow(sheet: Worksheet, instruction: Int, report: Reported, watch: watcher) {
  var is_correcting = false
  live held: List<Run> = sheet.runs.map(it => it.run)
  live for_run = phrases.for_run(sheet.number, @held, report.run)

  <div class="heard">
    <p>
      <strong>
        "Heard {phrases.when_heard(sheet.number, @held, report.run, report.last_finished)}"
      </strong>
      <small class="muted">"{locale.moment_time(report.at)} · {report.by}"</small>
      if report.correction is some(latest) {
        <small class="muted">"Corrected at {locale.moment_time(latest.at)} · {latest.by}"</small>
      }
    </p>
    if sheet.is_mine and not @is_correcting {
      <button
        class="ghost small"
        aria-label="Correct the bundle for instruction {instruction}{@for_run}"
        on.click={@is_correcting = true}
      >
        <Icon name={icons.pencil}/>"Correct"
      </button>
    }
  </div>
  if @is_correcting {
    <CorrectionForm
      table={sheet.number}
      instruction={instruction}
      report={report}
      watch={watch}
      on.close={@is_correcting = false}
    />
  }
}

view CorrectionForm(table: Int, instruction: Int, report: Reported, watch: watcher, on.close) {
  var draft = Draft.of(report.last_finished)

  fn correct(change: Edit<LastFinished>) {
    Run { origin, start, .. } = report.run
    typed = form_state.typed(change)
    listing = Listing.of_run(origin, start, instruction, typed, earlier: report.last_finished)
    await watch.save_own(
      [listing],
      () => await Server.acknowledging.correct(table, origin, start, instruction, change),
    )
    on.close()
  }

  <form
    edits={edit @draft}
    key={(report.run.origin, report.run.start, instruction)}
    on.submit={await correct(form)}
  >
    <Field
      label="The last bundle finished was"
      value={edit @draft}
      inputmode="numeric"
      required
      autofocus
    />
    <footer>
      <button class="primary">"Save"</button>
      <button type="button" on.click={on.close()}>"Cancel"</button>
    </footer>
  </form>
}
