// Excavators draw conclusions, revise them and withdraw them.
import test_tabs { css }
import server/scenarios { becomes_true }
import ../../share/record { coin }
import ../finds
import ../helpers/excavations { flavian_floor, mill_lane }
import ../helpers/tabs { enter_layer }
import ../helpers/users { invited }
import ../main { play }

with scenarios, test_tabs

test "a conclusion is drawn against a warning, revised until it stands, and withdrawn" {
  play(() => {
    ann = mill_lane()
    ann.send(Server.finds.add("MIL27", coin(2, 100)))
    tab = ann.open_tab("/sites/MIL27/record?show=conclusions")
    tab.click("Add conclusion")
    tab.type("What you conclude", "It's early")
    enter_layer(tab, "That needs layer", 1)
    tab.type("To have been laid down by", "99")
    expect tab.is_visible("Find 1, Coin (AD 100), in layer 2, already overturns this.")
    tab.click("Save conclusion")
    expect tab.texts(css(".conclusion .eyebrow")) == ["Overturned"]

    tab.click("Edit “It's early”")
    tab.type("To have been laid down by", "100")
    tab.click("Save conclusion")
    expect tab.texts(css(".conclusion .eyebrow")) == ["Stands"]

    tab.click("Edit “It's early”")
    tab.click("Withdraw conclusion")
    tab.click("Withdraw")
    expect tab.is_visible("No conclusions have been drawn.")
  })
}

test "a conclusion's editor gives way if a colleague withdraws it" {
  play(() => {
    tabs = [flavian_floor(), invited("bo", :excavator).0].map(
      excavator => excavator.open_tab("/sites/MIL27/record?show=conclusions")
    )
    for tab in tabs { tab.click("Edit “The floor is Flavian”") }
    tabs[0].click("Withdraw conclusion")
    tabs[0].click("Withdraw")
    expect becomes_true(15s, () => tabs[1].is_visible("This conclusion has been removed."))
    expect tabs[1].count(css("dialog form")) == 0
    tabs[1].click("Close")
    expect tabs[1].count(css("dialog")) == 0
  })
}
