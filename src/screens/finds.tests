// Excavators record finds, and see what each overturns.
import test_tabs { css }
import server/scenarios { becomes_true, wait }
import ../../share/record { coin }
import ../finds
import ../helpers/excavations { mill_lane, with_sample }
import ../helpers/tabs { drawn_dates, enter_layer }
import ../helpers/users { invited }
import ../helpers/work { saved_record }
import ../main { play }

with scenarios, test_tabs

test "a new find shows what it overturns before it's saved, and a colleague sees it after" {
  play(() => {
    tab = with_sample().open_tab("/sites/SAMPLE/record")
    colleague = invited("bo", :excavator).0.open_tab("/sites/SAMPLE/record?layer=113")
    tab.click("Record a find")
    enter_layer(tab, "Found in layer", 119)
    tab.type("Made no earlier than", "64")
    expect tab.is_visible("This would move 2 dates and overturn 1 conclusion.")
    expect tab.is_visible("Overturns The street was laid out within a few years of the conquest.")
    expect colleague.is_visible("No earlier than AD 47")

    tab.type("What it is", "As of Nero")
    tab.click("Save find")
    expect becomes_true(15s, () => colleague.is_visible("No earlier than AD 64"))
    expect colleague.is_visible("holds find 17, As of Nero, made in AD 64 or later")
    expect tab.texts(css(".layer:has(.alarm) .layer-number")) == ["108", "110", "115", "119"]
  })
}

test "marking a find as intrusive restores what it had overturned" {
  play(() => {
    tab = with_sample().open_tab("/sites/SAMPLE/record?layer=116")
    tab.click("Edit find 16")
    tab.click("Intrusive: it slipped in later")
    expect tab.texts(css(".impact-conclusion .badge")) == ["Restores", "Restores"]
    expect tab.texts(css(".impact ins")) == ["AD 71", "AD 104", "AD 104", "AD 71"]
    tab.click("Save find")
    expect tab.is_visible("No earlier than AD 71")
  })
}

test "each mistake in a find is explained" {
  play(() => {
    tab = mill_lane().open_tab("/sites/MIL27/record?layer=2")
    tab.click("Add a find to 2")
    tab.type("What it is", "Coin")
    tab.type("Made no earlier than", "0")
    tab.click("Save find")
    expect tab.is_visible("This isn't a year such as AD 120 or 55 BC.")
    tab.type("Made no earlier than", "2700")
    tab.click("Save find")
    expect tab.has_text(css("dialog"), "AD 2700 hasn't happened yet.")
    tab.type("Made no earlier than", "270")
    enter_layer(tab, "Found in layer", 9)
    tab.click("Save find")
    expect tab.is_visible("There's no layer 9 in the record.")
  })
}

test "a find is recorded once, whatever the network does" {
  play(() => {
    ann = mill_lane()
    tab = ann.open_tab("/sites/MIL27/record?layer=2")
    tab.click("Record a find")
    tab.type("What it is", "Coin")
    tab.type("Made no earlier than", "55 BC")
    tab.set_network(each(:lost_request(1), :lost_reply(1), :repeat(5s)))
    tab.click("Save find")
    wait(45s)
    expect saved_record(ann).finds.values() == [coin(2, -55)]
    expect drawn_dates(tab) == "55 BC, 55 BC, No date"
  })
}

test "two excavators who redate one find don't silently undo each other" {
  play(() => {
    ann = mill_lane()
    ann.send(Server.finds.add("MIL27", coin(2, 100)))
    tabs = [
      ann.open_tab("/sites/MIL27/record?show=finds"),
      invited("bo", :excavator).0.open_tab("/sites/MIL27/record?show=finds"),
    ]
    for i, tab in tabs {
      tab.click("Edit find 1")
      tab.type("Made no earlier than", "AD {200 + i}")
    }

    for tab in tabs { tab.click("Save find") }
    expect tabs[1].has_text(css("dialog"), "This changed to “AD 200” while you were editing")
    expect saved_record(ann).finds.values() == [coin(2, 200)]
  })
}

test "removing a find says what rests on it, and tells whoever else has it open" {
  play(() => {
    ann = mill_lane()
    ann.send(Server.finds.add("MIL27", coin(2, 100)))
    tab = ann.open_tab("/sites/MIL27/record?layer=2")
    colleague = invited("bo", :excavator).0.open_tab("/sites/MIL27/record?layer=2")
    colleague.click("Edit find 1")
    tab.click("Edit find 1")
    tab.click("Remove find")
    expect tab.has_text(css("dialog.confirm"), "This would move 2 dates")
    tab.click("Remove")
    expect drawn_dates(tab) == "No date, No date, No date" and tab.count(css("dialog")) == 0
    expect becomes_true(15s, () => colleague.is_visible("This find has been removed."))
  })
}
