// Bo has a form open in `loose_layers`, while Ann gives a number that it names to another layer.
import calls { Seen }
import test_tabs { BrowserTab, css }
import server/scenarios { TestClient, wait }
import ../../share/record { Layer }
import ../correcting { correcting }
import ../layers { NumberedLayer }
import ../main { play }
import ../people { invited }
import ../records { loose_layers, saved_record }

with scenarios, test_tabs

fn open_panel(layer: Int) -> BrowserTab {
  invited("bo", :excavator).0.open_tab("/sites/MIL27/record?layer={layer}")
}

fn record_layer(ann: TestClient, number: Int, title: Str) {
  ann.send(Server.layers.add("MIL27", number, Layer { title }))
}

// Ann works, and then Bo presses his form's button. If he's offline, his connection then returns.
fn press_after(tab: BrowserTab, is_offline: Bool, work: fn()) {
  if is_offline { tab.set_network(:offline) }
  work()
  wait(10s)
  tab.click(css(".form-dialog .primary"))
  tab.set_network(:ok)
  wait(15s)
}

test "a new layer isn't put beneath the layer that has taken its neighbor's number" {
  play(() => {
    (ann, tab) = (loose_layers(), open_panel(21))
    tab.click("New layer beneath")
    tab.type("Title", "Bedding")
    press_after(tab, each(false, true), () => {
      ann.send(correcting(21, 2))
      record_layer(ann, 21, "Wall")
    })

    expect not saved_record(ann).layers.has(22) and tab.value("Title") == "Bedding"
    expect tab.texts(css(".form-error")) == [
      "Layer 21 is now another layer, “Wall”. The one that had that number has been corrected to 2.",
    ]
    expect tab.has_text(css("dialog"), "21 Wall") and not tab.has_text(css("dialog"), "21 Gravel")

    tab.click("Save layer")
    expect saved_record(ann).sequence.directly_above(22) == [21]
  })
}

test "a description isn't given to a layer that has taken the number and has the same words" {
  play(() => {
    (ann, tab) = (loose_layers(), open_panel(3))
    tab.click("Edit layer 3")
    tab.type("Description", "Stiff and blue.")
    press_after(tab, each(false, true), () => {
      ann.send(correcting(3, 4, layer: Layer { title: "Clay" }))
      wait(10s)
      record_layer(ann, 3, "Clay")
    })

    expect saved_record(ann).layers.all((_, layer) => layer.description != "Stiff and blue.")
    expect tab.value("Description") == "Stiff and blue."
    expect tab.texts(css(".form-error")) == [
      "Layer 3 is now another layer, “Clay”. The one that had that number has been corrected to 4.",
    ]
  })
}

test "a find isn't put in the layer that has taken a removed one's number" {
  play(() => {
    (ann, tab) = (loose_layers(), open_panel(20))
    tab.click("Add a find to 20")
    tab.type("What it is", "Brooch")
    tab.type("Made no earlier than", "AD 70")
    press_after(tab, each(false, true), () => {
      drain = NumberedLayer { number: 20, layer: Layer { title: "Drain" } }
      ann.send(Server.layers.remove("MIL27", Seen.of(drain)))
      record_layer(ann, 20, "Hearth")
    })

    expect saved_record(ann).finds.is_empty() and tab.value("What it is") == "Brooch"
    expect tab.texts(css(".form-error"))
      == ["Layer 20 is now another layer, “Hearth”. The one that had that number has been removed."]
    expect tab.texts(css(".chosen-layer")) == ["Hearth"]

    tab.click("Save find")
    expect saved_record(ann).finds.values().map(find => find.layer) == [20]
  })
}
