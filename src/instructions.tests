import test_tabs { css }
import server/scenarios { anonymous, becomes_true, wait }
import ./account { joined }
import ./main { play }
import ./questions
import ./testing/halls { two_tables, two_tables_listing }
import ./testing/requests { announce, hear, listed_for, put_question, tick }
import ./testing/screens { hear_by_form, listed_on, write_instruction }

test "an instruction reaches an open board, and says how far it applies" with scenarios, test_tabs {
  play(() => {
    (sue, ann, _) = two_tables()
    (office, floor) = (sue.open_tab("/instructions"), ann.open_tab("/instructions"))
    expect floor.is_visible("No instructions yet") and not floor.is_visible("New instruction")

    office.click("New instruction")
    write_instruction(office, "A tick counts as a cross")
    office.click("Send to the hall")
    _ = announce(sue, "Use green bands", :from_now)

    expect becomes_true(15s, () => floor.count(css(".notice")) == 2)
    expect floor.texts(css(".notice .instruction-number")) == ["2", "1"]
    expect floor.texts(css(".notice h3")) == ["Use green bands", "A tick counts as a cross"]
    expect floor.texts(css(".notice .reach")) == ["From now on", "Applies to work already done"]
  })
}

test "a supervisor has to say whether an instruction applies to work done"
    with scenarios, test_tabs {
  play(() => {
    (sue, _, _) = two_tables()
    tab = sue.open_tab("/instructions")
    tab.click("New instruction")
    tab.type("Instruction", "A tick counts as a cross")
    tab.click("Send to the hall")
    expect tab.count(css(".field-error")) == 1
    expect sue.send(Server.instructions.board()).is_empty()
  })
}

test "Escape asks before it throws away an instruction, wherever that was begun"
    with scenarios, test_tabs {
  (address, button) = each(
    ("/", "New instruction"),
    ("/", "Answer table 1"),
    ("/instructions", "Replace instruction 1"),
  )
  field = each("Instruction", "More detail (optional)")
  play(() => {
    (sue, ann, _) = two_tables_listing(up_to: 3)
    (_, tab) = (put_question(ann, 1, "Is a tick a vote?"), sue.open_tab(address))
    tab.click(button)
    tab.press("escape")
    expect tab.count(css("dialog")) == 0

    tab.click(button)
    tab.type(field, "Reject ticks")
    for _ in 0..2 {
      tab.press("escape")
      tab.click("Keep writing")
      expect tab.value(field) == "Reject ticks"
    }

    tab.press("escape")
    tab.click("Discard")
    expect tab.count(css("dialog")) == 0
  })
}

test "an instruction is issued once, whatever the network does" with scenarios, test_tabs {
  play(() => {
    (sue, _, _) = two_tables()
    tab = sue.open_tab("/instructions")
    tab.click("New instruction")
    write_instruction(tab, "Use green bands", :from_now)
    tab.set_network(each(:lost_request(1), :lost_reply(1), :repeat(5s)))
    tab.click("Send to the hall")
    wait(45s)
    expect sue.send(Server.instructions.board()).size == 1
  })
}

test "a leader can't issue an instruction, and a stranger can't read one" with scenarios {
  play(() => {
    (_, ann, _) = two_tables()
    expect announce(ann, "Go home") fails e and e.kind is :forbidden
    expect joined("mal").send(Server.instructions.board()) fails e and e.kind is :forbidden
    expect anonymous().send(Server.instructions.board()) fails e and e.kind is :signed_out
  })
}

test "a replacement takes the old instruction's place on every list" with scenarios, test_tabs {
  play(() => {
    (sue, ann, bo) = two_tables_listing(up_to: 3)
    tick(ann, 1, 1, [1])
    sue.send(Server.questions.point_to(put_question(ann, 1, "Is a tick a vote?"), 1))
    office = sue.open_tab("/instructions")
    office.click("Replace instruction 1")
    expect office.value("Instruction") == "Count ticks"
    write_instruction(office, "Count ticks inside the box")
    office.click("Send to the hall")
    expect office.is_visible("Replaces 1") and office.is_visible("Replaced by 2")
    expect office.texts(css(".waiting-for")) == ["Waiting for tables 1 and 2"]
    expect not bo.open_tab("/").is_visible("Acknowledge instruction 1")

    tab = ann.open_tab("/")
    hear_by_form(tab, 2, "3")
    expect listed_on(tab) == ["1: 2", "2: 2", "3: 2"]
    expect tab.texts(css(".question .headline")) == ["Count ticks inside the box"]
  })
}

test "a screen that still shows a replaced instruction is told so" with scenarios {
  play(() => {
    (sue, ann, bo) = two_tables_listing(up_to: 3)
    hear(ann, 1, announce(sue, "Count ticks inside the box", replaces: 1), 3)
    reason = "Instruction 1 has been replaced by instruction 2."
    expect hear(bo, 2, 1, 0) fails e and e.message == reason
    expect announce(sue, "Reject ticks", replaces: 1) fails e and e.message == reason
    expect tick(ann, 1, 2, [1]) fails e and e.message == "Bundle 2 isn't listed for that any more."
    expect listed_for(ann, 1).size == 3
  })
}
