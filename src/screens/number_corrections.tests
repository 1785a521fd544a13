// A layer's number is corrected, mostly in `mistyped_gravel`. Each answer was worked out by hand.
import test_tabs { BrowserTab, css, open_tab }
import server/scenarios { TestClient, becomes_true, kill, start, wait }
import ../../share/excavation
import ../../share/record { Layer, coin }
import ../finds
import ../helpers/excavations { mistyped_gravel, open_mill_lane }
import ../helpers/tabs { choose_layer, drawn_dates }
import ../helpers/users { invited }
import ../helpers/work { correcting, journal_of, publish_now, record_layer, saved_record }
import ../layers
import ../main { play }
import ../sites

with scenarios, test_tabs

// Opens the form from the layer's panel, and types the new number.
fn begin_correcting(excavator: TestClient, layer: Int, typed: Str) -> BrowserTab {
  tab = excavator.open_tab("/sites/MIL27/record?layer={layer}")
  tab.click("Correct the number of layer {layer}")
  tab.type("New number", typed)
  tab
}

fn offered_number(tab: BrowserTab) -> Text {
  tab.click("Add layer")
  number = tab.value("Layer number")
  tab.click("Cancel")
  number
}

test "an excavator corrects a number, and all that was attached to the layer goes with it" {
  set_time_limit(2m)
  play(() => {
    ann = mistyped_gravel()
    entries = journal_of(ann)
    expect offered_number(ann.open_tab("/sites/MIL27/record")) == "22"
    tab = begin_correcting(ann, 21, "2")
    tab.click("Save number")
    if each(false, true) {
      kill()
      start([])
      tab.reload()
    }

    expect tab.address() == "/sites/MIL27/record?layer=2" and tab.count(css("dialog")) == 0
    expect tab.texts(css(".panel > header :is(p, h2), .panel > .prose"))
      == ["Layer 2 · Floor or surface", "Gravel", "21 is rammed."]
    expect tab.texts(css(".layer-finds small")) == ["Find 3 · AD 90", "Find 4 · AD 300"]
    expect tab.texts(css(".layer-number")) == ["1", "2", "3", "11", "12", "13"]
    expect drawn_dates(tab) == "AD 120, AD 120, AD 50, AD 120, AD 120, AD 120"
    expect tab.texts(css(".rests")) == [
      "This date rests on correlations. Without them, it would be AD 90.",
      "Its overturning rests on correlations. Without them, it would stand.",
    ]
    expect tab.has_text(css(".layer-conclusions"), "Layer 21 is Flavian")
    expect tab.has_text(css(".layer-conclusions"), "Needs this layer by AD 96")
    expect tab.texts(css(".layer-conclusions .badge")) == ["Overturned"]

    choose_layer(tab, 1)
    expect tab.texts(css(".chain li")) == [
      "1 Floor",
      "lies on 2 Gravel",
      "is the same as 12 Road",
      "lies on 13 Silt",
      "holds find 2, Coin, made in AD 120 or later",
    ]
    expect offered_number(tab) == "14"
    tab.click("Layers")
    expect tab.texts(css("tbody td:last-child")) == ["", "12", "", "", "2", ""]
    tab.click("Journal")
    expect tab.texts(css(".journal .prose"))
      == ["Corrected the number of layer 21, Gravel, to 2"] + entries
  })
}

test "a number that won't do is refused with the reason, and the same number changes nothing" {
  play(() => {
    ann = mistyped_gravel()
    (before, entries) = (saved_record(ann), journal_of(ann))
    tab = begin_correcting(ann, 21, "12")
    for (typed, reason) in [
      ("12", "Layer 12 is already recorded, as “Road”."),
      ("0", "Enter a layer number from 1 to 999,999."),
      ("1000000", "Enter a layer number from 1 to 999,999."),
      ("2a", "Enter a whole number."),
    ] {
      tab.type("New number", typed)
      tab.click("Save number")
      expect tab.texts(css(".field-error")) == [reason] and tab.value("New number") == typed
    }

    tab.type("New number", "21")
    tab.click("Save number")
    expect tab.address() == "/sites/MIL27/record?layer=21" and tab.count(css("dialog")) == 0
    expect saved_record(ann) == before and journal_of(ann) == entries
  })
}

test "the panel stays on the layer even if the correction's reply is lost" {
  play(() => {
    ann = mistyped_gravel()
    entries = journal_of(ann).size
    tab = begin_correcting(ann, 21, "2")
    tab.set_network(:lost_reply(1))
    tab.click("Save number")
    expect becomes_true(30s, () => tab.count(css("dialog")) == 0)
    expect tab.address() == "/sites/MIL27/record?layer=2"
    expect tab.texts(css(".panel h2")) == ["Gravel"] and journal_of(ann).size == entries + 1
  })
}

test "a find for a layer that a colleague has just corrected is refused, and what was typed stays" {
  play(() => {
    ann = mistyped_gravel()
    tab = invited("bo", :excavator).0.open_tab("/sites/MIL27/record?layer=21")
    tab.click("Add a find to 21")
    tab.type("What it is", "Brooch")
    tab.type("Made no earlier than", "AD 70")
    ann.send(correcting(21, 2))
    wait(each(0s, 15s))
    tab.click("Save find")
    expect tab.texts(css(".form-error")) == ["There's no layer 21 in the record."]
    expect tab.value("What it is") == "Brooch" and tab.value("Made no earlier than") == "AD 70"
    expect tab.value("Found in layer") == "21" and saved_record(ann).finds.size == 4
  })
}

test "someone who is correcting or editing a layer is told that a colleague has corrected it" {
  play(() => {
    (ann, bo) = (mistyped_gravel(), invited("bo", :excavator).0)
    (tab, editor) = (begin_correcting(bo, 21, "4"), bo.open_tab("/sites/MIL27/record?layer=21"))
    editor.click("Edit layer 21")
    ann.send(correcting(21, 2))
    wait(15s)
    expect editor.is_visible("This layer has been removed, or its number has been corrected.")
    tab.click("Save number")
    expect tab.texts(css(".form-error"))
      == ["Layer 21 has been removed, or its number has been corrected."]
    expect saved_record(ann).layers.keys().sorted() == [1, 2, 3, 11, 12, 13]
  })
}

test "readers only ever see the corrected number, and can't correct one" {
  play(() => {
    admin = open_mill_lane()
    record_layer(admin, 1, "Floor")
    admin.send(Server.layers.add("MIL27", 2, Layer { title: "Gravel" }, above: [1]))
    admin.send(Server.finds.add("MIL27", coin(2, 50)))
    _ = publish_now(admin)
    admin.send(Server.layers.add("MIL27", 30, Layer { title: "Clay" }, above: [2]))
    admin.send(Server.finds.add("MIL27", coin(30, 200)))
    begin_correcting(admin, 30, "3").click("Save number")
    _ = publish_now(admin)

    tab = open_tab("/sites/MIL27/editions/2?show=changes", browser: "visitor")
    expect tab.texts(css(".cause :is(h3, b, del, ins)")) == [
      "Find 2, Coin, made in AD 200 or later, was recorded in layer 3.",
      "1",
      "AD 50",
      "AD 200",
      "2",
      "AD 50",
      "AD 200",
    ]
    expect tab.texts(css(".amendments li")) == [
      "Added layer 3, Clay, which is no earlier than AD 200",
      "Recorded that layer 2 lies on 3",
      "Added find 2, Coin (AD 200), in layer 3",
    ]
    tab.visit("/sites/MIL27/editions/2?layer=3")
    expect tab.count(css(".panel > header button")) == 1 and tab.is_visible("Close layer 3")

    form = begin_correcting(admin, 3, "4")
    form.click("Save number")
    expect form.has_text(css(".form-error"), "Layer 3 is published in edition 2")
  })
}
