import tasks
import test_tabs { css }
import server/scenarios { anonymous, becomes_true, wait }
import ./account { joined }
import ./instructions
import ./main { play }
import ./people { id_of }
import ./tables
import ./testing/halls { two_tables, two_tables_listing }
import ./testing/requests { add_table, announce, correction, hear, listed_for, seated, tick }
import ./testing/screens { correct_by_form, hear_by_form, listed_on }
import ./worksheet

test "a leader acknowledges an instruction, and the board stops waiting for their table"
    with scenarios, test_tabs {
  play(() => {
    (sue, ann, bo) = two_tables()
    tab = ann.open_tab("/")
    _ = announce(sue, "Count ticks")
    board = sue.open_tab("/instructions")
    expect board.texts(css(".waiting-for")) == ["Waiting for tables 1 and 2"]

    expect becomes_true(15s, () => tab.is_visible("Acknowledge instruction 1"))
    hear_by_form(tab, 1, "7")
    expect tab.texts(css(".heard strong")) == ["Heard after bundle 7"]
    expect not tab.is_visible("Acknowledge instruction 1")
    expect becomes_true(15s, () => board.is_visible("Waiting for table 2"))

    hear(bo, 2, 1, 0)
    expect becomes_true(15s, () => board.is_visible("Every table has acknowledged it"))
    add_table(sue, 3, 1, 5)
    expect becomes_true(15s, () => board.is_visible("Waiting for table 3"))
  })
}

test "a bundle that can't be the table's last is refused, with the reason"
    with scenarios, test_tabs {
  play(() => {
    (sue, _, bo) = two_tables()
    (_, _) = (announce(sue, "Count ticks"), announce(sue, "Reject initials"))
    hear(bo, 2, 2, 105)
    tab = bo.open_tab("/")
    expect tab.texts(css("hgroup p")) == ["Ward 2 · Bundles 101–110 · bo"]
    expect tab.has_text(css(".unheard"), "You last reported bundle 105.")
    expect tab.has_text(css(".heard small"), "· bo")

    for mistake in ["100", "111"] {
      hear_by_form(tab, 1, mistake)
      expect tab.has_text(css(".field-error"), "Your table has bundles 101 to 110.")
    }

    for mistake in ["104", "0"] {
      hear_by_form(tab, 1, mistake)
      expect tab.has_text(css(".field-error"), "already finished bundle 105 at instruction 2.")
    }

    hear_by_form(tab, 1, "105")
    expect tab.count(css(".heard")) == 2
  })
}

test "nobody acknowledges for a table that they don't lead" with scenarios, test_tabs {
  play(() => {
    (sue, ann, bo) = two_tables()
    _ = announce(sue, "Count ticks")
    expect not sue.open_tab("/tables/1").is_visible("Acknowledge instruction 1")

    sue.send(Server.tables.seat(id_of(sue, "ann"), 2))
    for outsider in [sue, ann, bo, joined("mal")] {
      expect hear(outsider, 1, 1, 7) fails e and e.message == "Only table 1's leaders can do that."
    }

    expect hear(anonymous(), 1, 1, 7) fails e and e.kind is :signed_out
  })
}

test "a leader can't see another table, or acknowledge in advance" with scenarios {
  play(() => {
    (_, ann, _) = two_tables()
    expect ann.send(Server.worksheet.of_table(2)) fails e and e.kind is :forbidden
    expect hear(ann, 1, 1, 0) fails e and e.message == "There's no instruction 1."
  })
}

test "of two leaders who acknowledge at once, one is told that the other has" with scenarios {
  play(() => {
    (sue, ann, _) = two_tables()
    _ = announce(sue, "Count ticks")
    leaders = [ann, seated(sue, "cy", 1)]
    replies = tasks.map_index(2, i => {
      numbers = [RunNumber { origin: 1, start: 0, last_finished: 7 + i }]
      leaders[i].post_call(Server.acknowledging.acknowledge(1, 1, numbers))
    })

    winner = replies.find_where(reply => reply.status() == 200) else panic("both were refused")
    expect replies[1 - winner].contains("has already acknowledged instruction 1")
    expect sue.send(Server.worksheet.of_table(1)).heard[0].reports[0].last_finished == 7 + winner
  })
}

test "correcting a number changes the list, and keeps the ticks" with scenarios, test_tabs {
  play(() => {
    (_, ann, _) = two_tables_listing(up_to: 3)
    tick(ann, 1, 2, [1])
    tab = ann.open_tab("/")
    correct_by_form(tab, 1, "1")
    expect listed_on(tab) == ["1: 1"] and tab.count(css(".ticked li")) == 0
    correct_by_form(tab, 1, "4")
    expect listed_on(tab) == ["1: 1", "3: 1", "4: 1"] and tab.is_visible("Heard after bundle 4")
  })
}

test "a corrected number is shown with who corrected it" with scenarios, test_tabs {
  play(() => {
    (sue, _, _) = two_tables_listing(up_to: 3)
    cy = seated(sue, "cy", 1)
    wait(1h)
    _ = cy.send(correction(1, 1, Edit.of(3, 0)))
    tab = sue.open_tab("/tables/1")
    expect tab.texts(css(".heard small")) == ["9:00 AM · ann", "Corrected at 10:00 AM · cy"]
  })
}

test "a correction can't contradict a later acknowledgement" with scenarios, test_tabs {
  play(() => {
    (sue, ann, _) = two_tables_listing(up_to: 3)
    hear(ann, 1, announce(sue, "Reject initials"), 5)
    tab = ann.open_tab("/")
    correct_by_form(tab, 1, "6")
    expect tab.has_text(
      css("main form"),
      "Your table heard instruction 2 later, and that was after bundle 5.",
    )
  })
}

test "a correction is refused from another table, or from a screen that's behind" with scenarios {
  play(() => {
    (sue, ann, bo) = two_tables_listing(up_to: 3)
    call = correction(1, 1, Edit.of(3, 0))
    for outsider in [sue, bo] { expect outsider.send(call) fails e and e.kind is :forbidden }
    expect ann.send(correction(1, 1, Edit.of(3, 21))) fails e
      and e.message.contains("bundles 1 to 20")

    _ = ann.send(correction(1, 1, Edit.of(3, 4)))
    expect ann.send(call) fails e and e.code == "changed_elsewhere"
    expect listed_for(ann, 1).size == 4
  })
}

test "a leader on another screen is called back to acknowledge" with scenarios, test_tabs {
  play(() => {
    (sue, ann, _) = two_tables_listing(up_to: 3)
    (tab, banner) = (ann.open_tab("/account"), "Your table hasn't acknowledged instruction 2")
    _ = announce(sue, "Reject initials")
    expect becomes_true(15s, () => tab.is_visible(banner))
    tab.click(banner)
    hear_by_form(tab, 2, "3")
    expect tab.count(css(".unheard-banner")) == 0
  })
}

test "a number that's too low is told the furthest that the table has got" with scenarios {
  play(() => {
    (sue, ann, _) = two_tables_listing(up_to: 3)
    hear(ann, 1, announce(sue, "Reject initials"), 9)
    instruction = announce(sue, "Count circles")
    expect hear(ann, 1, instruction, each(2, 8)) fails e
      and e.message.contains("bundle 9 at instruction 2")
  })
}

test "a run that's already finished has its number filled in" with scenarios, test_tabs {
  play(() => {
    (sue, ann, bo) = two_tables()
    hear(ann, 1, announce(sue, "Count ticks"), 19)
    hear(bo, 2, 1, 110)
    (_, field) = (announce(sue, "Reject initials"), "Last bundle finished before instruction 2")
    expect ann.open_tab("/").value(field) == ""

    tab = bo.open_tab("/")
    expect tab.value(field) == "110"
    tab.click("Acknowledge instruction 2")
    expect listed_on(tab).last() == "110: 1 2"
  })
}

test "an acknowledgement takes one number for each run, and no other" with scenarios {
  play(() => {
    (sue, ann, _) = two_tables()
    _ = announce(sue, "Count ticks")
    own = RunNumber { origin: 1, start: 0, last_finished: 3 }
    others = [own, RunNumber { ..own, origin: 2, last_finished: 0 }, RunNumber { ..own, start: 2 }]
    for other in others {
      expect ann.send(Server.acknowledging.acknowledge(1, 1, [own, other])) fails e
        and e.kind is :invalid
    }

    expect ann.send(Server.acknowledging.acknowledge(1, 1, [])) fails e
      and e.message == "Enter a number for bundles 1 to 20 too."
    expect sue.send(Server.instructions.board())[0].waiting_for == [1, 2]
  })
}
