import calls { Edit }
import test_tabs { css }
import server/scenarios
import ./main { play }
import ./testing/halls { two_tables, two_tables_listing }
import ./testing/requests { announce, correction, hear, tick }

test "the drawing shows where each bundle stands" with scenarios, test_tabs {
  play(() => {
    (sue, _, bo) = two_tables()
    hear(bo, 2, announce(sue, "Count ticks"), 102)
    tick(bo, 2, 101, [1])
    hear(bo, 2, announce(sue, "Reject initials"), 104)
    tick(bo, 2, 103, [2])
    hear(bo, 2, announce(sue, "Use green bands", :from_now), 106)

    tab = bo.open_tab("/")
    expect tab.texts(css(".bundle-map .mark-needs_look")) == ["101", "102", "104"]
    expect tab.texts(css(".bundle-map .mark-ticked_off")) == ["103"]
    expect tab.texts(css(".bundle-map .mark-finished")) == ["105", "106"]
    expect tab.texts(css(".bundle-map .mark-not_reported")) == ["107", "108", "109", "110"]

    office = sue.open_tab("/")
    expect office.count(css("a[href='/tables/2'] .mark-needs_look")) == 3
    expect office.attribute(css("a[href='/tables/2'] .bundle-strip"), "aria-label")
      == "Needs another look: 3. Ticked off: 1. Finished: 2. Not reported yet: 4"
  })
}

test "a bundle isn't drawn as ticked off once its tick no longer counts" with scenarios, test_tabs {
  is_replaced = each(true, false)
  play(() => {
    (sue, ann, _) = two_tables_listing(up_to: 3)
    tick(ann, 1, 3, [1])
    if is_replaced {
      _ = announce(sue, "Reject ticks", replaces: 1)
    } else {
      _ = ann.send(correction(1, 1, Edit.of(3, 0)))
      hear(ann, 1, announce(sue, "Use green bands", :from_now), 3)
    }

    tab = ann.open_tab("/")
    expect tab.count(css(".ticked li")) == 0
    expect tab.texts(css(".bundle-map .mark-finished")) == ["1", "2", "3"]
  })
}
