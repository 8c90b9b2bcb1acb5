import tasks
import test_tabs { css }
import server/scenarios { becomes_true, wait }
import ./account { joined }
import ./instructions
import ./main { play }
import ./rows { Wording }
import ./testing/halls { three_tables_listing, three_tables_with_a_tick, two_tables }
import ./testing/requests { announce, hand, put_question, whole_record }
import ./testing/screens { figures, write_instruction }
import ./worksheet

test "a leader asks about a bundle, and then withdraws the question" with scenarios, test_tabs {
  play(() => {
    (sue, ann, bo) = two_tables()
    _ = put_question(bo, 2, "Is a circle a vote?")
    tab = ann.open_tab("/")
    tab.type("What's in doubt?", "Is a tick a vote?")
    tab.type("Bundle (optional)", "21")
    tab.click("Ask")
    expect tab.is_visible("Your table has bundles 1 to 20.")

    tab.type("Bundle (optional)", "4")
    tab.click("Ask")
    expect tab.texts(css(".question .as-typed")) == ["Is a tick a vote?"]
    expect tab.has_text(css(".question"), "Bundle 4") and tab.value("What's in doubt?") == ""
    office = sue.open_tab("/tables/1")
    expect office.texts(css(".question .as-typed")) == ["Is a tick a vote?"]
    expect office.count(css("main form")) == 0 and not office.is_visible("Withdraw")

    tab.click("Withdraw")
    expect tab.count(css(".question")) == 0
  })
}

test "nobody asks or withdraws for a table that they don't lead" with scenarios {
  play(() => {
    (sue, ann, bo) = two_tables()
    id = put_question(ann, 1, "Is a tick a vote?")
    for outsider in [sue, bo, joined("mal")] {
      expect outsider.send(Server.questions.ask(1, "Why?", none)) fails e and e.kind is :forbidden
      expect outsider.send(Server.questions.withdraw(id)) fails e and e.kind is :not_found
    }
  })
}

test "one instruction answers the questions that the supervisor picks" with scenarios, test_tabs {
  play(() => {
    (sue, ann, bo) = two_tables()
    _ = put_question(ann, 1, "Is a tick a vote?")
    (_, _) = (put_question(bo, 2, "We have a tick too."), put_question(bo, 2, "And a circle?"))
    office = sue.open_tab("/")
    office.click("Answer table 1")
    office.click(css("dialog small", text: "We have a tick too."))
    write_instruction(office, "Count ticks")
    office.click("Send to the hall")
    expect office.texts(css(".question .as-typed")) == ["And a circle?"]

    for leader in [ann, bo] {
      expect leader.open_tab("/").texts(css(".question .headline")) == ["Count ticks"]
    }
  })
}

test "a question can be answered by an earlier instruction, and then stays"
    with scenarios, test_tabs {
  play(() => {
    (sue, ann, _) = two_tables()
    (_, id) = (announce(sue, "Count ticks"), put_question(ann, 1, "Is a tick a vote?"))
    expect ann.send(Server.questions.point_to(id, 1)) fails e and e.kind is :forbidden
    expect sue.send(Server.questions.point_to(id, 2)) fails e and e.kind is :not_found

    office = sue.open_tab("/")
    office.click("Already covered")
    office.click("1. Count ticks")
    expect office.count(css(".question")) == 0 and sue.send(Server.instructions.board()).size == 1
    expect ann.send(Server.questions.withdraw(id)) fails e
      and e.message.contains("has been answered")
  })
}

test "an answer follows its instruction through two replacements, with one line in the record"
    with scenarios, test_tabs {
  play(() => {
    (sue, ann, _, _) = three_tables_listing(up_to: 8)
    sue.send(Server.questions.point_to(put_question(ann, 1, "Is a tick a vote?"), 1))
    _ = announce(sue, "Count ticks inside the box", replaces: 1)
    _ = announce(sue, "Count any clear tick", replaces: 2)
    tab = ann.open_tab("/")
    expect tab.texts(css(".question .instruction-number")) == ["3"]
    expect tab.texts(css(".question .headline")) == ["Count any clear tick"]
    expect tab.texts(css(".unheard .instruction-number")) == ["3"]
    expect whole_record(sue).filter(it => it.contains("Answered"))
      == ["Table 1: Answered a question with instruction 1"]
  })
}

test "a supervisor keeps their words if the question goes while they write"
    with scenarios, test_tabs {
  play(() => {
    (sue, ann, _) = two_tables()
    (id, office) = (put_question(ann, 1, "Is a tick a vote?"), sue.open_tab("/"))
    office.click("Answer table 1")
    office.type("Instruction", "Count ticks")
    ann.send(Server.questions.withdraw(id))
    expect becomes_true(
      15s,
      () => office.is_visible("That question has just been answered or withdrawn."),
    )
    expect office.value("Instruction") == "Count ticks"
  })
}

test "a question that comes while the supervisor writes can be picked" with scenarios, test_tabs {
  play(() => {
    (sue, ann, bo) = two_tables()
    (_, office) = (put_question(ann, 1, "Is a tick a vote?"), sue.open_tab("/"))
    office.click("Answer table 1")
    write_instruction(office, "Count ticks")
    _ = put_question(bo, 2, "We have a tick too.")
    wait(5s)
    office.click(css("dialog small", text: "We have a tick too."))
    office.click("Send to the hall")
    expect office.count(css(".question")) == 0
  })
}

test "of two answers that are sent at once, only one reaches the hall" with scenarios {
  play(() => {
    (sue, ann, _) = two_tables()
    id = put_question(ann, 1, "Is a tick a vote?")
    replies = tasks.map_index(2, i => {
      wording = Wording { headline: "Ruling {i}", details: "", reach: :work_done }
      sue.post_call(Server.instructions.issue(none, wording, [id]))
    })

    expect replies.count(reply => reply.contains("Instruction 1 has already answered")) == 1
    expect ann.send(Server.instructions.board()).size == 1
  })
}

test "a second answer is refused even if the page has heard of the first"
    with scenarios, test_tabs {
  play(() => {
    (sue, ann, _) = two_tables()
    (id, office) = (put_question(ann, 1, "Is a tick a vote?"), sue.open_tab("/"))
    office.click("New instruction")
    office.click(css("dialog small", text: "Is a tick a vote?"))
    write_instruction(office, "Reject ticks")

    sue.send(Server.questions.point_to(id, announce(sue, "Count ticks")))
    wait(5s)
    office.click("Send to the hall")
    expect ann.send(Server.instructions.board()).size == 1
    expect office.is_visible("Instruction 1 has already answered table 1's question.")

    // They can still send it, once they've said that it isn't that question's answer.
    office.click(css("dialog small", text: "Is a tick a vote?"))
    office.click("Send to the hall")
    expect ann.send(Server.instructions.board()).size == 2
  })
}

// What happens to a question while a supervisor is writing.
type Fate = still_waiting | answered | withdrawn

test "an instruction goes out exactly when no question that was picked for it has an answer"
    with scenarios, test_tabs {
  set_time_limit(2m)
  begins_from_question = each(true, false)
  questions = [(each(true, false), Fate.all[each(0..3)]), (true, Fate.all[each(0..3)])]
  play(() => {
    (sue, ann, bo) = two_tables()
    earlier = announce(sue, "Count ticks")
    ids = [put_question(ann, 1, "Doubt 0"), put_question(bo, 2, "Doubt 1")]
    office = sue.open_tab("/")
    office.click(if begins_from_question { "Answer table 1" } else { "New instruction" })
    write_instruction(office, "Reject ticks")

    for i, (is_picked, fate) in questions {
      starts_picked = begins_from_question and i == 0
      if is_picked != starts_picked { office.click(css("dialog small", text: "Doubt {i}")) }
      match fate {
        :still_waiting => {}
        :answered => sue.send(Server.questions.point_to(ids[i], earlier))
        :withdrawn => [ann, bo][i].send(Server.questions.withdraw(ids[i]))
      }

      wait(5s)
    }

    office.click("Send to the hall")
    is_sent = not questions.has((true, :answered))
    left =
      questions.count(((is_picked, fate)) => fate is :still_waiting and not (is_picked and is_sent))
    expect (ann.send(Server.instructions.board()).size == 2) == is_sent
    expect office.count(css(".question")) == left
  })
}

test "an instruction isn't refused for naming a question twice, or one that's gone" with scenarios {
  play(() => {
    (sue, ann, _) = two_tables()
    id = put_question(ann, 1, "Is a tick a vote?")
    wording = Wording { headline: "Count ticks", details: "", reach: :work_done }
    expect sue.send(Server.instructions.issue(none, wording, [id, "withdrawn", id])) == 1
    expect ann.send(Server.worksheet.of_table(1)).questions[0].answer == 1
    expect whole_record(sue).count(it => it.contains("Answered")) == 1
  })
}

test "a table gets a line for each of its answers, before any for work that's let go"
    with scenarios {
  play(() => {
    (sue, ann, bo, _) = three_tables_listing(up_to: 8)
    ids = [put_question(bo, 2, "One"), put_question(ann, 1, "Two"), put_question(bo, 2, "Three")]
    earlier = whole_record(sue).size
    wording = Wording { headline: "Never mind", details: "", reach: :from_now }
    _ = sue.send(Server.instructions.issue(1, wording, ids, true))
    lines = whole_record(sue)[earlier + 1..]
    expect lines[..3] == [1, 2, 2].map(it => "Table {it}: Answered a question with instruction 2")
    expect lines[3..].map(it => it[..12]) == ["Table 1: Let", "Table 3: Let"]
  })
}

test "the longest instruction can name a thousand questions" with scenarios {
  play(() => {
    (sue, ann, _) = two_tables()
    ids = List.filled(1_000, put_question(ann, 1, "Is a tick a vote?"))
    wording = Wording { headline: "🗳".repeat(140), details: "🗳".repeat(1_000), reach: :work_done }
    expect sue.send(Server.instructions.issue(none, wording, ids)) == 1
  })
}

test "a question may name any bundle that's held, and stays with the table that asked"
    with scenarios, test_tabs {
  play(() => {
    (sue, ann, bo, _) = three_tables_with_a_tick()
    ann.send(Server.questions.ask(1, "Is a tick a vote?", 35))
    hand(sue, 1, 2)
    expect ann.send(Server.questions.ask(1, "And a circle?", 35)) fails e
      and e.message == "Your table has no bundles."

    tab = bo.open_tab("/")
    tab.type("What's in doubt?", "Is a circle a vote?")
    tab.type("Bundle (optional)", "35")
    tab.click("Ask")
    expect tab.is_visible("Your table has bundles 101 to 110 and bundles 1 to 40 from table 1.")
    tab.type("It began at", "Table 1")
    tab.click("Ask")
    expect tab.texts(css(".question .as-typed")) == ["Is a circle a vote?"]
    expect whole_record(sue).last() == "Table 2: Asked a question about bundle 35 from table 1"

    office = sue.open_tab("/")
    about = office.texts(css(".question > small"))
    expect about[0].starts_with("Table 1 · Bundle 35 · ann")
    expect about[1].starts_with("Table 2 · Bundle 35 from table 1 · bo")

    // Ann's table is closed, so it's never asked to acknowledge the answer.
    id = copy ann.send(Server.worksheet.of_table(1)).questions[0].id
    sue.send(Server.questions.point_to(id, announce(sue, "Reject ticks")))
    closed = ann.open_tab("/")
    expect closed.texts(css(".question .as-typed")) == ["Is a tick a vote?"]
    expect closed.texts(css(".question .headline")) == ["Reject ticks"]
  })
}

test "a closed table can ask, but can't name a bundle" with scenarios, test_tabs {
  play(() => {
    (sue, ann, _, _) = three_tables_listing(up_to: 8)
    hand(sue, 1, 2)
    (earlier, tab) = (whole_record(sue), ann.open_tab("/"))
    expect not tab.is_visible("It began at")
    tab.type("What's in doubt?", "Is a tick a vote?")
    tab.type("Bundle (optional)", "3")
    tab.click("Ask")
    expect tab.texts(css(".field-error")) == ["Your table has no bundles."]

    tab.type("Bundle (optional)", "")
    tab.click("Ask")
    expect whole_record(sue) == earlier + ["Table 1: Asked a question"]
    expect figures(sue.open_tab("/"))[2] == "1"
  })
}

test "the Ask button has a row to itself once there's a choice of table" with scenarios, test_tabs {
  play(() => {
    (sue, _, _, cy) = three_tables_listing(up_to: 8)
    tab = cy.open_tab("/")
    expect tab.bounding_box("Ask").width < tab.bounding_box("What's in doubt?").width / 2.0
    hand(sue, 1, 3)
    wait(5s)
    expect tab.bounding_box("Ask").width == tab.bounding_box("What's in doubt?").width
  })
}
