// Follows "A first count" in README.md, step by step.
import test_tabs { css, open_tab }
import server/scenarios { becomes_true }
import ./account { join_by_form, sign_in_by_form }
import ./main { play }
import ./testing/screens { listed_on, try_stretch }

test "the README's first count goes as it says" with scenarios, test_tabs {
  play(() => {
    (office, floor) = (open_tab("/"), open_tab("/", browser: "private"))
    sign_in_by_form(office, "admin", "a-password")
    office.click("Set-up")
    office.type("Last bundle", "40")
    office.click("Add table")

    join_by_form(floor, "ann")
    office.click("People")
    office.click("Table for ann@example.com")
    office.click("Table 1")
    expect becomes_true(15s, () => floor.texts(css("hgroup p")) == ["Bundles 1–40 · ann"])

    office.click("Hall")
    office.click("New instruction")
    office.type("Instruction", "Count ticks as votes")
    office.click(css("strong", text: "Yes, look again"))
    office.click("Send to the hall")

    expect becomes_true(15s, () => floor.is_visible("Last bundle finished"))
    floor.type("Last bundle finished before instruction 1", "3")
    floor.click("Acknowledge instruction 1")
    expect listed_on(floor) == ["1: 1", "2: 1", "3: 1"]
    expect floor.texts(css(".rechecks .headline")) == List.filled(3, "Count ticks as votes")

    floor.click("Tick off bundle 1")
    expect floor.texts(css(".ticked div span")) == ["Bundle 1, for instruction 1"]
    try_stretch(floor, 2, 3)
    expect floor.is_visible("Nothing needs another look")
    expect becomes_true(15s, () => office.is_visible("All clear."))
  })
}
