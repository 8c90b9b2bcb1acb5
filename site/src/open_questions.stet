// The questions that are waiting for a supervisor, oldest first.
import icons { Icon }
import widgets/menus
import ../../src/instructions { Notice }
import ../../src/questions { Asked }
import ./composer { Composer }
import ./table_questions { QuestionCard }

pub view OpenQuestions(waiting: [Asked], in_force: [Notice]) {
  // The dialog is outside the question's card, so that it stays if the question is withdrawn.
  var answering: Text? = none

  <div class="stack">
    <h2>"Waiting for an answer"</h2>
    if waiting.is_empty() {
      <p class="muted">"No table has a question at the moment."</p>
    }
    for asked in waiting {
      <QuestionCard asked={asked}>
        <button aria-label="Answer table {asked.table}" on.click={@answering = asked.id}>
          <Icon name={icons.megaphone}/>"Answer"
        </button>
        if not in_force.is_empty() { <AlreadyCovered asked={asked} in_force={in_force}/> }
      </QuestionCard>
    }
    if @answering is some(id) {
      <Composer waiting={waiting} answering={id} on.close={@answering = none}/>
    }
  </div>
}

view AlreadyCovered(asked: Asked, in_force: [Notice]) {
  <menus.Menu class="ghost" popup_class="wrapping-menu">
    view label() { "Already covered" <Icon name={icons.chevron_down}/> }
    for notice in in_force {
      <menus.MenuItem on.click={await Server.questions.point_to(asked.id, notice.number)}>
        "{notice.number}. {notice.wording.headline}"
      </menus.MenuItem>
    }
  </menus.Menu>
}
