// Excavators record layers and their relations at Mill Lane, where 1 lies on 2, which lies on 3.
import calls
import test_tabs { BrowserTab, css, open_tab }
import server/scenarios { TestClient, becomes_true, wait }
import ../../share/record { Layer, coin }
import ../../share/sequence { sequence_of }
import ../finds
import ../helpers/excavations { mill_lane }
import ../helpers/tabs { drawn_dates, enter_layer }
import ../helpers/users { invited, joined, signed_in }
import ../helpers/work { publish_now, record_layer, remove_layer, saved_record }
import ../layers
import ../main { play }
import ../people

with scenarios, test_tabs

test "an excavator records a layer between two others, and its date carries through" {
  play(() => {
    ann = mill_lane()
    ann.send(Server.finds.add("MIL27", coin(3, 100)))
    tab = ann.open_tab("/")
    tab.click("Working record")
    tab.visit("/sites/MIL27/record?layer=2")
    tab.click("New layer beneath")
    tab.type("Title", "Ash")
    tab.type("Lies on", "cla")
    tab.click(css("[role=option]", text: "3 Clay"))
    tab.click("Save layer")

    expect tab.address() == "/sites/MIL27/record?layer=4"
    expect tab.texts(css(".chain b")) == ["4", "3"] and tab.texts(css(".above b")) == ["2"]
    expect saved_record(ann).sequence == sequence_of([(1, 2), (2, 3), (2, 4), (4, 3)])

    // Layer 2 still lies on 3, but that has no line now, so its chain is lit by way of 4.
    tab.click(css(".above a"))
    expect tab.count(css(".relation")) == 3 and tab.count(css(".relation.in-chain")) == 2
  })
}

test "a layer whose number is typed, and not picked from the list, is still saved as a relation" {
  play(() => {
    ann = mill_lane()
    tab = ann.open_tab("/sites/MIL27/record")
    tab.click("Add layer")
    tab.type("Title", "Ash")
    tab.type("Lies on", "3")
    tab.click("Save layer")
    expect saved_record(ann).sequence == sequence_of([(1, 2), (2, 3), (4, 3)])
  })
}

// Layer 5 comes before 6 among the suggestions for "6", and is the only one for "7".
fn with_pit() -> TestClient {
  ann = mill_lane()
  record_layer(ann, 5, "Fill of pits 6 and 7")
  record_layer(ann, 6, "Pit")
  ann
}

// Opens the form that has this field for a layer, fills in the rest, and returns its button's name.
fn fill_all_but(tab: BrowserTab, label: Str) -> Str {
  tab.visit("/sites/MIL27/record?layer=1")
  match label {
    "Lies under" | "Lies on" => {
      tab.click("Add layer")
      tab.type("Title", "Ash")
      tab.type("Layer number", "20")
      "Save layer"
    }
    "Upper layer" | "Lower layer" => {
      tab.click("Add a layer that 1 lies {if label == "Upper layer" { "under" } else { "on" }}")
      "Save relation"
    }
    "Other layer" => {
      tab.click("Add a layer that 1 is the same as")
      "Save correlation"
    }
    "Found in layer" => {
      tab.click("Add a find to 1")
      tab.type("What it is", "Coin")
      tab.type("Made no earlier than", "100")
      "Save find"
    }
    else => {
      tab.click("Add a conclusion about 1")
      tab.type("What you conclude", "It's early")
      tab.type("To have been laid down by", "100")
      "Save conclusion"
    }
  }
}

const layer_fields: List<Text> = [
  "Lies under", "Lies on", "Upper layer", "Lower layer", "Other layer", "Found in layer",
  "That needs layer",
]

test "every field for a layer saves the number that's typed or refuses it, and never guesses" {
  set_time_limit(5m)
  play(() => {
    (ann, label) = (with_pit(), layer_fields[each(0..layer_fields.size)])
    (before, tab, typed) = (saved_record(ann), ann.open_tab("/"), each("6", "7", "zz"))
    button = fill_all_but(tab, label)
    tab.type(label, typed)
    tab.press(each("tab", "enter"))
    if tab.is_visible(button) { tab.click(button) }

    saved = saved_record(ann)
    if typed == "6" {
      expect saved.layers_in_use().has(6) and not saved.layers_in_use().has(5)
    } else {
      expect saved == before and tab.count(css("dialog :is(.field-error, .form-error)")) == 1
    }
  })
}

test "a number that a colleague has just used is refused, and what was typed stays" {
  play(() => {
    ann = mill_lane()
    tab = invited("bo", :excavator).0.open_tab("/sites/MIL27/record")
    tab.click("Add layer")
    tab.type("Title", "Ash")
    record_layer(ann, 4, "Pit")
    wait(10s)
    tab.click("Save layer")
    expect tab.is_visible("Layer 4 is already recorded, as “Pit”.") and tab.value("Title") == "Ash"
  })
}

test "a new layer isn't offered the number of one that was published and then removed" {
  play(() => {
    (ann, admin, pit) = (mill_lane(), signed_in("admin"), Layer { title: "Pit" })
    ann.send(Server.layers.add("MIL27", 4, pit))
    _ = publish_now(admin)
    remove_layer(ann, 4)
    if each(false, true) { _ = publish_now(admin) }
    tab = ann.open_tab("/sites/MIL27/record")
    tab.click("Add layer")
    expect tab.value("Layer number") == "5"
  })
}

test "the form warns of a loop as it's typed" {
  play(() => {
    tab = mill_lane().open_tab("/sites/MIL27/record?layer=3")
    tab.click("Add a layer that 3 lies on")
    enter_layer(tab, "Lower layer", 1)
    expect tab.texts(css(".loop"))
      == ["That would put layer 3 above itself: 3 above 1 above 2 above 3."]
  })
}

test "of two excavators who each see no loop, the second to save is told of it" {
  play(() => {
    ann = mill_lane()
    record_layer(ann, 4, "Pit")
    first = ann.open_tab("/sites/MIL27/record?layer=4")
    second = invited("bo", :excavator).0.open_tab("/sites/MIL27/record?layer=4")
    first.click("Add a layer that 4 lies on")
    enter_layer(first, "Lower layer", 1)
    second.click("Add a layer that 4 lies under")
    enter_layer(second, "Upper layer", 3)
    expect first.is_visible("This would move no dates.")
      and second.is_visible("This would move no dates.")

    second.set_network(:late_request(2s))
    second.click("Save relation")
    first.click("Save relation")
    expect becomes_true(
      10s,
      () => second.texts(css(".form-error"))
        == ["That would put layer 3 above itself: 3 above 4 above 1 above 2 above 3."],
    )
    expect saved_record(ann).sequence == sequence_of([(4, 1), (1, 2), (2, 3)])
  })
}

test "withdrawing a relation first shows the dates that rest on it" {
  play(() => {
    ann = mill_lane()
    ann.send(Server.finds.add("MIL27", coin(3, 100)))
    tab = ann.open_tab("/sites/MIL27/record?layer=2")
    tab.click("Withdraw the relation with 3")
    expect tab.is_visible("This would move 2 dates and overturn no conclusions.")
    tab.click("Withdraw")
    expect drawn_dates(tab) == "No date, No date, AD 100"
  })
}

test "a layer is edited, and is only removed once it's free" {
  play(() => {
    ann = mill_lane()
    tab = ann.open_tab("/sites/MIL27/record?layer=3")
    tab.click("Edit layer 3")
    tab.type("Title", "Blue clay")
    tab.click("Save layer")
    expect tab.texts(css(".panel h2")) == ["Blue clay"]

    tab.click("Edit layer 3")
    tab.click("Remove layer")
    tab.click("Remove")
    expect tab.has_text(css("body"), "Layer 3 still has relations, finds or conclusions.")
    ann.send(Server.layers.unrelate("MIL27", 2, 3))
    tab.click("Remove layer")
    tab.click("Remove")
    expect tab.texts(css(".layer-number")) == ["1", "2"] and tab.count(css("dialog")) == 0
  })
}

test "an excavator who is made a reader can't save from a form that was already open" {
  play(() => {
    (ann, (bo, bo_id)) = (mill_lane(), invited("bo", :excavator))
    tab = bo.open_tab("/sites/MIL27/record")
    tab.click("Add layer")
    tab.type("Title", "Ash")
    tab.set_network(:late_request(2s))
    tab.click("Save layer")
    signed_in("admin").send(Server.people.set_role(bo_id, :reader))
    wait(15s)
    expect tab.has_text(css("body"), "Only the excavation team can see or change unpublished work.")
    expect tab.count(css(".layer")) == 0 and saved_record(ann).layers.size == 3
  })
}

test "a reader who follows a link to the working record is told why they can't see it" {
  play(() => {
    _ = mill_lane()
    expect joined("bo")
      .open_tab("/sites/MIL27/record")
      .is_visible("Only the excavation team can see or change unpublished work.")
    expect open_tab("/sites/MIL27/record", browser: "visitor").is_visible("Welcome back")
  })
}
