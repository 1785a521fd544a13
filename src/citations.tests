import test_tabs { css }
import server/scenarios { anonymous }
import ./account { joined }
import ./editions { publish_now }
import ./main { play }
import ./records { mill_lane }
import ./sample { with_sample }

test "a reader is told what has changed since the edition that they cite"
    with scenarios, test_tabs {
  play(() => {
    (admin, bo) = (with_sample(), joined("bo"))
    tab = bo.open_tab("/sites/SAMPLE/editions/1")
    tab.click("I cite this edition")
    _ = publish_now(admin, "SAMPLE")
    tab.visit("/")

    // Editions 2 and 3 changed 7 and 4 dates, but two of those are the same layers'.
    tab.click("Since then: 9 dates changed, 3 conclusions overturned.")
    expect tab.address() == "/sites/SAMPLE/editions/3?show=changes&since=1"
    expect joined("cy").send(Server.citations.mine()).is_empty()

    tab.click("I cite this edition")
    tab.visit("/")
    expect tab.texts(css(".citation")) == ["You cite edition 3, the latest."]
    tab.click("Read edition 3")
    tab.click("I cite this edition")
    expect bo.send(Server.citations.mine()).is_empty()
  })
}

test "only a published edition can be cited, and only with an account" with scenarios {
  play(() => {
    _ = (with_sample(), mill_lane())
    expect joined("bo").send(Server.citations.cite(each("MIL27", "NONE"), 1)) fails e
      and e.kind is :not_found
    expect anonymous().send(Server.citations.cite("SAMPLE", 1)) fails e and e.kind is :signed_out
  })
}
