import test_tabs { css }
import server/scenarios { TestClient }
import ./account { joined }
import ./main { play }
import ./tables { two_tables }
import ./worksheet

// Returns the question's id.
pub fn put_question(leader: TestClient, table: Int, text: QuestionText) -> Text {
  leader.send(Server.questions.ask(table, text, none))
  copy leader.send(Server.worksheet.of_table(table)).questions[0].id
}

test "a leader asks about a bundle, and then withdraws the question" with scenarios, test_tabs {
  play(() => {
    (sue, ann, bo) = two_tables()
    _ = put_question(bo, 2, "Is a circle a vote?")
    tab = ann.open_tab("/")
    tab.type("What's in doubt?", "Is a tick a vote?")
    tab.type("Bundle (optional)", "21")
    tab.click("Ask")
    expect tab.is_visible("Your table has bundles 1 to 20.")

    tab.type("Bundle (optional)", "4")
    tab.click("Ask")
    expect tab.texts(css(".question .as-typed")) == ["Is a tick a vote?"]
    expect tab.has_text(css(".question"), "Bundle 4") and tab.value("What's in doubt?") == ""
    office = sue.open_tab("/tables/1")
    expect office.texts(css(".question .as-typed")) == ["Is a tick a vote?"]
    expect office.count(css("main form")) == 0 and not office.is_visible("Withdraw")

    tab.click("Withdraw")
    expect tab.count(css(".question")) == 0
  })
}

test "nobody asks or withdraws for a table that they don't lead" with scenarios {
  play(() => {
    (sue, ann, bo) = two_tables()
    id = put_question(ann, 1, "Is a tick a vote?")
    for outsider in [sue, bo, joined("mal")] {
      expect outsider.send(Server.questions.ask(1, "Why?", none)) fails e and e.kind is :forbidden
      expect outsider.send(Server.questions.withdraw(id)) fails e and e.kind is :not_found
    }
  })
}
