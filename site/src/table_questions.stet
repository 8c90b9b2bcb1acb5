// One table's questions, and the form that its leaders ask with.
import widgets/relative_time { RelativeTime }
import ../../share/phrases
import ../../src/questions { Asked }
import ../../src/worksheet { Worksheet }
import ./layout { Field }
import ./notice { InstructionLine }
import ./offers
import ./origin_field { OriginField, origins_at }

pub view TableQuestions(sheet: Worksheet) {
  <div class="stack">
    if sheet.is_mine {
      <h2>"Ask the supervisor"</h2>
      <QuestionForm table={sheet.number} origins={origins_at(sheet)}/>
    } else {
      <h2>"Questions"</h2>
      if sheet.questions.is_empty() { <p class="muted">"This table hasn't asked any."</p> }
    }
    for asked in sheet.questions {
      <QuestionCard asked={asked}>
        <QuestionStatus sheet={sheet} asked={asked}/>
      </QuestionCard>
    }
  </div>
}

view QuestionForm(table: Int, origins: List<Int>) {
  live offered = offers.offer(origins)

  // allow(unchecked-edit): This only adds a question, whatever it starts from.
  <form
    id="asking"
    key={table}
    class="card compact asking"
    on.input={offers.begin_and_keep("asking", @offered)}
    on.submit={
      await Server.questions.ask(table, form)
      form.reset()
      @offered.reset()
    }
  >
    <offers.DefaultKeeper offered={@offered}/>
    <div>
      <label>
        "What's in doubt?"
        <textarea
          id="doubt"
          name="text"
          rows="2"
          placeholder="Describe the paper. Other tables won't see this."
          required
        ></textarea>
      </label>
    </div>
    <Field label="Bundle (optional)" name="bundle" inputmode="numeric" autocomplete="off"/>
    <OriginField
      label="It began at"
      table={table}
      origins={@offered}
      is_shown={@offered.choices != [table]}
    />
    <button>"Ask"</button>
  </form>
}

pub view QuestionCard(asked: Asked, children: view()) {
  <article class="question card compact">
    <small class="muted">
      <strong>"Table {asked.table}"</strong>
      if asked.bundle is some(bundle) {
        " · {phrases.capitalized(phrases.bundle_name(asked.table, asked.origin, bundle))}"
      }
      " · {asked.by} · "
      <RelativeTime at={asked.at} is_past={true}/>
    </small>
    <p class="as-typed">{asked.text}</p>
    <div class="row">children()</div>
  </article>
}

view QuestionStatus(sheet: Worksheet, asked: Asked) {
  if asked.answer is some(number) {
    <span class="sr-only">"Answered by instruction"</span>
    <InstructionLine sheet={sheet} number={number}/>
  } else {
    <span class="status warning">"Waiting for an answer"</span>
    if sheet.is_mine {
      <button class="ghost small end" on.click={await Server.questions.withdraw(asked.id)}>
        "Withdraw"
      </button>
    }
  }
}
