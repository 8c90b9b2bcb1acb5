// An instruction, drawn in the same way wherever it's shown.
import icons { Icon }
import locale
import ../../share/phrases
import ../../src/instructions { Notice, Posting }
import ../../src/rows { Reach }
import ../../src/worksheet { Worksheet }

pub view NoticeCard(notice: Notice, children: view(), ...article) {
  <article class="notice" class.replaced={notice.replaced_by is not none} ...>
    <span class="instruction-number">"{notice.number}"</span>
    <div class="notice-body">
      <h3>{notice.wording.headline}</h3>
      if not notice.wording.details.is_blank() {
        <p class="as-typed">{notice.wording.details}</p>
      }
      <p class="row">
        if notice.replaced_by is some(newer) {
          <span class="badge">"Replaced by {newer}"</span>
        } else {
          <ReachBadge reach={notice.wording.reach}/>
        }
        if notice.replaces is some(older) { <span class="badge danger">"Replaces {older}"</span> }
        <small class="muted">"{locale.moment_time(notice.issued)} · {notice.author}"</small>
      </p>
      children()
    </div>
  </article>
}

// An instruction, with the tables that have yet to acknowledge it.
pub view PostingCard(posting: Posting, children: view(), ...NoticeCard) {
  <NoticeCard notice={posting.notice} ...>
    if posting.notice.replaced_by is none {
      <div class="row">
        if posting.waiting_for.is_empty() {
          <p class="waiting-for status success">"Every table has acknowledged it"</p>
        } else {
          <p class="waiting-for status danger">
            "Waiting for {phrases.numbered("table", posting.waiting_for)}"
          </p>
        }
        children()
      </div>
    }
  </NoticeCard>
}

// Just the number and the headline of one of the instructions on a table's screen.
pub view InstructionLine(sheet: Worksheet, number: Int) {
  <NumberedHeadline number={number} headline={headline_of(sheet, number)}/>
}

pub view NumberedHeadline(number: Int, headline: Str) {
  <span class="instruction-line">
    <span class="instruction-number">"{number}"</span>
    <span class="headline">{headline}</span>
  </span>
}

fn headline_of(sheet: Worksheet, number: Int) -> Text {
  if sheet.heard.first_where(it => it.notice.number == number) is some(heard) {
    return heard.notice.wording.headline
  }

  (sheet.unheard + sheet.answers).first_where(it => it.number == number)?.wording.headline else ""
}

view ReachBadge(reach: Reach) {
  match reach {
    :work_done => <span class="reach badge warning">
      <Icon name={icons.history}/>"Applies to work already done"
    </span>
    :from_now => <span class="reach badge"><Icon name={icons.arrow_right}/>"From now on"</span>
  }
}
