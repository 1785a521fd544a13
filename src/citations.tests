import calls
import test_tabs { css }
import server/scenarios { anonymous }
import ../share/record { coin, laid_by }
import ./conclusions
import ./finds
import ./helpers/excavations { flavian_floor, mill_lane, open_mill_lane, with_sample }
import ./helpers/users { joined, signed_in }
import ./helpers/work { publish_now, record_layer, remove_find, remove_layer, withdraw_conclusion }
import ./main { play }

test "a reader is told what has changed since the edition that they cite"
    with scenarios, test_tabs {
  play(() => {
    (admin, bo) = (with_sample(), joined("bo"))
    tab = bo.open_tab("/sites/SAMPLE/editions/1")
    tab.click("I cite this edition")
    _ = publish_now(admin, "SAMPLE")
    tab.visit("/")

    // Editions 2 and 3 changed 7 and 4 dates, but two of those are the same layers'.
    tab.click("Since then: 9 dates changed, 3 conclusions overturned.")
    expect tab.address() == "/sites/SAMPLE/editions/3?show=changes&since=1"
    expect joined("cy").send(Server.citations.mine()).is_empty()

    tab.click("I cite this edition")
    tab.visit("/")
    expect tab.texts(css(".citation")) == ["You cite edition 3, the latest."]
    tab.click("Read edition 3")
    tab.click("I cite this edition")
    expect bo.send(Server.citations.mine()).is_empty()
  })
}

// Publishes the work, and returns the line for a reader of `edition`, and whether it's a warning.
fn news_since(edition: Int) -> (Text, Bool) {
  _ = publish_now(signed_in("admin"))
  bo = joined("bo")
  bo.send(Server.citations.cite("MIL27", edition))
  tab = bo.open_tab("/")
  (tab.texts(css(".citation a")).join(" "), tab.count(css(".citation.warning")) == 1)
}

test "a reader is warned that a layer and a conclusion which they cite have gone"
    with scenarios, test_tabs {
  play(() => {
    admin = open_mill_lane()
    record_layer(admin, 1, "Floor")
    record_layer(admin, 4, "Pit")
    admin.send(Server.finds.add("MIL27", coin(4, 120)))
    admin.send(Server.conclusions.add("MIL27", laid_by(4, 138)))
    _ = publish_now(admin)
    withdraw_conclusion(admin, 1)
    remove_find(admin, 1)
    remove_layer(admin, 4)
    line = "Since then: 0 dates changed, 0 conclusions overturned, 1 layer removed, 1 conclusion withdrawn."
    expect news_since(1) == (line, true)
  })
}

test "a conclusion that's counted as overturned isn't also counted as withdrawn"
    with scenarios, test_tabs {
  play(() => {
    ann = flavian_floor()
    ann.send(Server.finds.add("MIL27", coin(2, 260)))
    withdraw_conclusion(ann, 1)
    expect news_since(1) == ("Since then: 2 dates changed, 1 conclusion overturned.", true)
  })
}

test "the badges count the latest edition's changes, and the warning adds what has gone"
    with scenarios, test_tabs {
  play(() => {
    (ann, admin, bo) = (flavian_floor(), signed_in("admin"), joined("bo"))
    record_layer(ann, 4, "Pit")
    bo.send(Server.citations.cite("MIL27", publish_now(admin)))
    remove_layer(ann, 4)
    ann.send(Server.finds.add("MIL27", coin(1, 200)))
    _ = publish_now(admin)
    tab = bo.open_tab("/")
    expect tab.texts(css(".change-badges .badge")) == ["1 date changed", "1 conclusion overturned"]
    expect tab.texts(css(".citation.warning a"))
      == ["Since then: 1 date changed, 1 conclusion overturned, 1 layer removed."]
  })
}

test "what has gone is counted if there's any, however much has been added"
    with scenarios, test_tabs {
  play(() => {
    ann = flavian_floor()
    (layers, conclusions, rest) =
      each((0, 0, ""), (2, 0, ", 2 layers removed"), (0, 2, ", 2 conclusions withdrawn"))
    for number in 3..=4 { record_layer(ann, number, "Pit") }

    ann.send(Server.conclusions.add("MIL27", laid_by(2, 60)))
    expect publish_now(signed_in("admin")) == 2

    for i in 0..layers { remove_layer(ann, 3 + i) }
    for i in 0..conclusions { withdraw_conclusion(ann, 1 + i) }
    record_layer(ann, 5, "Wall")
    ann.send(Server.conclusions.add("MIL27", laid_by(5, 60)))
    line = "Since then: 0 dates changed, 0 conclusions overturned{rest}."
    expect news_since(2) == (line, rest != "")
  })
}

test "only a published edition can be cited, and only with an account" with scenarios {
  play(() => {
    _ = (with_sample(), mill_lane())
    expect joined("bo").send(Server.citations.cite(each("MIL27", "NONE"), 1)) fails e
      and e.kind is :not_found
    expect anonymous().send(Server.citations.cite("SAMPLE", 1)) fails e and e.kind is :signed_out
  })
}
