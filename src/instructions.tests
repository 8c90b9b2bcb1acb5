import test_tabs { css }
import server/scenarios { TestClient, anonymous, becomes_true, wait }
import ./account { joined }
import ./main { play }
import ./rows { Headline, Reach }
import ./tables { two_tables }

pub fn announce(supervisor: TestClient, headline: Headline, reach: Reach = :work_done) -> Int {
  supervisor.send(Server.instructions.issue(Wording { headline, details: "", reach }, []))
}

test "an instruction reaches an open board, and says how far it applies" with scenarios, test_tabs {
  play(() => {
    (sue, ann, _) = two_tables()
    (office, floor) = (sue.open_tab("/instructions"), ann.open_tab("/instructions"))
    expect floor.is_visible("No instructions yet") and not floor.is_visible("New instruction")

    office.click("New instruction")
    office.type("Instruction", "A tick counts as a cross")
    office.click(css("input[value=work_done]"))
    office.click("Send to the hall")
    _ = announce(sue, "Use green bands", :from_now)

    expect becomes_true(15s, () => floor.count(css(".notice")) == 2)
    expect floor.texts(css(".notice .instruction-number")) == ["2", "1"]
    expect floor.texts(css(".notice h3")) == ["Use green bands", "A tick counts as a cross"]
    expect floor.texts(css(".notice .reach")) == ["From now on", "Applies to work already done"]
  })
}

test "a supervisor has to say whether an instruction applies to work done"
    with scenarios, test_tabs {
  play(() => {
    (sue, _, _) = two_tables()
    tab = sue.open_tab("/instructions")
    tab.click("New instruction")
    tab.type("Instruction", "A tick counts as a cross")
    tab.click("Send to the hall")
    expect tab.count(css(".field-error")) == 1
    expect sue.send(Server.instructions.board()).is_empty()
  })
}

test "an instruction is issued once, whatever the network does" with scenarios, test_tabs {
  play(() => {
    (sue, _, _) = two_tables()
    tab = sue.open_tab("/instructions")
    tab.click("New instruction")
    tab.type("Instruction", "Use green bands")
    tab.click(css("input[value=from_now]"))
    tab.set_network(each(:lost_request(1), :lost_reply(1), :repeat(5s)))
    tab.click("Send to the hall")
    wait(45s)
    expect sue.send(Server.instructions.board()).size == 1
  })
}

test "a leader can't issue an instruction, and a stranger can't read one" with scenarios {
  play(() => {
    (_, ann, _) = two_tables()
    expect announce(ann, "Go home") fails e and e.kind is :forbidden
    expect joined("mal").send(Server.instructions.board()) fails e and e.kind is :forbidden
    expect anonymous().send(Server.instructions.board()) fails e and e.kind is :signed_out
  })
}
