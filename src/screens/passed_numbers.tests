// A layer's number passes to another layer while a form that names it is open. Bo has the form open
// in `loose_layers`, and Ann moves the numbers.
import calls
import test_tabs { BrowserTab, css }
import server/scenarios { TestClient, wait }
import ../../share/record { Layer, coin, laid_by }
import ../conclusions
import ../finds
import ../helpers/excavations { loose_layers }
import ../helpers/users { invited }
import ../helpers/work { correct, journal_of, record_layer, remove_layer, saved_record }
import ../layers
import ../main { play }

with scenarios, test_tabs

fn open_panel(layer: Int) -> BrowserTab {
  invited("bo", :excavator).0.open_tab("/sites/MIL27/record?layer={layer}")
}

// Ann works, and then Bo presses his form's button. If he's offline, his connection then returns.
fn press_after(tab: BrowserTab, is_offline: Bool, work: fn()) {
  if is_offline { tab.set_network(:offline) }
  work()
  wait(10s)
  tab.click(css(".form-dialog .primary"))
  tab.set_network(:ok)
  wait(15s)
}

test "a new layer isn't put beneath the layer that has taken its neighbor's number" {
  play(() => {
    (ann, tab) = (loose_layers(), open_panel(21))
    tab.click("New layer beneath")
    tab.type("Title", "Bedding")
    press_after(tab, each(false, true), () => {
      correct(ann, 21, 2)
      record_layer(ann, 21, "Wall")
    })

    expect not saved_record(ann).layers.has(22) and tab.value("Title") == "Bedding"
    expect tab.texts(css(".form-error")) == [
      "Layer 21 is now another layer, “Wall”. The one that had that number has been corrected to 2.",
    ]
    expect tab.has_text(css("dialog"), "21 Wall") and not tab.has_text(css("dialog"), "21 Gravel")

    tab.click("Save layer")
    expect saved_record(ann).sequence.directly_above(22) == [21]
  })
}

test "a description isn't given to a layer that has taken the number and has the same words" {
  play(() => {
    (ann, tab) = (loose_layers(), open_panel(3))
    tab.click("Edit layer 3")
    tab.type("Description", "Stiff and blue.")
    press_after(tab, each(false, true), () => {
      correct(ann, 3, 4)
      wait(10s)
      record_layer(ann, 3, "Clay")
    })

    expect saved_record(ann).layers.all((_, layer) => layer.description != "Stiff and blue.")
    expect tab.value("Description") == "Stiff and blue."
    expect tab.texts(css(".form-error")) == [
      "Layer 3 is now another layer, “Clay”. The one that had that number has been corrected to 4.",
    ]
  })
}

test "a find isn't put in the layer that has taken a removed one's number" {
  play(() => {
    (ann, tab) = (loose_layers(), open_panel(20))
    tab.click("Add a find to 20")
    tab.type("What it is", "Brooch")
    tab.type("Made no earlier than", "AD 70")
    press_after(tab, each(false, true), () => {
      remove_layer(ann, 20)
      record_layer(ann, 20, "Hearth")
    })

    expect saved_record(ann).finds.is_empty() and tab.value("What it is") == "Brooch"
    expect tab.texts(css(".form-error"))
      == ["Layer 20 is now another layer, “Hearth”. The one that had that number has been removed."]
    expect tab.texts(css(".chosen-layer")) == ["Hearth"]

    tab.click("Save find")
    expect saved_record(ann).finds.values().map(find => find.layer) == [20]
  })
}

test "a find is stopped once if its layer has its number back, but another has had that" {
  play(() => {
    (ann, tab) = (loose_layers(), open_panel(21))
    tab.click("Add a find to 21")
    tab.type("What it is", "Coin")
    tab.type("Made no earlier than", "AD 70")
    press_after(tab, each(false, true), () => {
      correct(ann, 21, 2)
      record_layer(ann, 21, "Wall")
      remove_layer(ann, 21)
      correct(ann, 2, 21)
    })

    expect saved_record(ann).finds.is_empty()
    expect tab.texts(css(".form-error"))
      == ["Layer 21 is now “Gravel” again, but another has had that number."]

    tab.click("Save find")
    saved = saved_record(ann)
    expect saved.finds.values() == [coin(21, 70)] and saved.layers[21].title == "Gravel"
  })
}

test "a relation is stopped once if both its numbers have passed, and is told of each" {
  play(() => {
    (ann, tab) = (loose_layers(), open_panel(20))
    tab.click("Add a layer that 20 lies on")
    tab.type("Lower layer", "21")
    tab.focus("Cancel")
    press_after(tab, each(false, true), () => {
      remove_layer(ann, 20)
      record_layer(ann, 20, "Hearth")
      correct(ann, 21, 2)
      record_layer(ann, 21, "Wall")
    })

    expect saved_record(ann).sequence.relations() == [(1, 2)]
    expect tab.texts(css(".form-error")) == [
      "Layer 20 is now another layer, “Hearth”. The one that had that number has been removed. Layer 21 is now another layer, “Wall”. The one that had that number has been corrected to 2.",
    ]

    tab.click("Save relation")
    expect saved_record(ann).sequence.relations() == [(1, 2), (20, 21)]
  })
}

test "a new find isn't offered a number that the chosen layer has left, and another could take" {
  play(() => {
    (ann, tab) = (loose_layers(), open_panel(21))
    correct(ann, 21, 2)
    wait(10s)
    tab.click("Record a find")
    expect tab.value("Found in layer") == ""
  })
}

// Every form that names a layer: the panel and the button that open it, what's typed in it, and the
// numbers that it then names.
data Filling {
  panel: Int,
  button: Text,
  typed: List<(Text, Text)> = [],
  named: List<Int>,
  has_layer_field: Bool = true,
}

const fillings: List<Filling> = [
  Filling {
    panel: 21,
    button: "New layer beneath",
    typed: [("Title", "Ash"), ("Lies on", "20")],
    named: [21, 20],
  },
  Filling {
    panel: 21,
    button: "Edit layer 21",
    typed: [("Description", "Worn.")],
    named: [21],
    has_layer_field: false,
  },
  Filling {
    panel: 21,
    button: "Correct the number of layer 21",
    typed: [("New number", "5")],
    named: [21],
    has_layer_field: false,
  },
  Filling {
    panel: 20,
    button: "Add a layer that 20 lies on",
    typed: [("Lower layer", "21")],
    named: [20, 21],
  },
  Filling {
    panel: 1,
    button: "Withdraw the relation with 21",
    named: [1, 21],
    has_layer_field: false,
  },
  Filling {
    panel: 21,
    button: "Add a layer that 21 is the same as",
    typed: [("Other layer", "20")],
    named: [21, 20],
  },
  Filling {
    panel: 1,
    button: "Withdraw the correlation with 3",
    named: [1, 3],
    has_layer_field: false,
  },
  Filling {
    panel: 21,
    button: "Add a find to 21",
    typed: [("What it is", "Pin"), ("Made no earlier than", "AD 70")],
    named: [21],
  },
  Filling { panel: 1, button: "Edit find 1", typed: [("Found in layer", "21")], named: [21] },
  Filling {
    panel: 21,
    button: "Add a conclusion about 21",
    typed: [("What you conclude", "Early"), ("To have been laid down by", "AD 70")],
    named: [21],
  },
  Filling {
    panel: 1,
    button: "Edit “Layer 1 is early”",
    typed: [("That needs layer", "21")],
    named: [21],
  },
]

// Gives the floor a find, a conclusion and a correlation, and has Bo fill in the form.
fn fill(ann: TestClient, filling: Filling) -> BrowserTab {
  ann.send(Server.finds.add("MIL27", coin(1, 50)))
  ann.send(Server.conclusions.add("MIL27", laid_by(1, 60)))
  ann.send(Server.layers.correlate("MIL27", 1, 3))
  tab = open_panel(filling.panel)
  if filling.button.starts_with("Edit “") { tab.click("Conclusions") }
  tab.click(filling.button)
  for (label, text) in filling.typed { tab.type(label, text) }
  tab.focus("Cancel")
  tab
}

test "a number that has passed stops every form, and only one with a field for a layer then saves" {
  set_time_limit(5m)
  play(() => {
    (ann, filling) = (loose_layers(), fillings[each(0..fillings.size)])
    (tab, number) = (fill(ann, filling), filling.named[each(0..filling.named.size)])
    (entries, shown) = (journal_of(ann).size, filling.typed.map(((label, _)) => tab.value(label)))
    press_after(tab, each(false, true), () => {
      correct(ann, number, 2)
      record_layer(ann, number, "Wall")
    })

    expect journal_of(ann).size == entries + 2
    expect tab.has_text(css(".form-error"), "Layer {number} is now another layer, “Wall”.")
    expect filling.typed.map(((label, _)) => tab.value(label)) == shown

    tab.click(css(".form-dialog .primary"))
    expect journal_of(ann).size == entries + if filling.has_layer_field { 3 } else { 2 }
  })
}

test "every form saves at the first press if its numbers have had no other layer" {
  set_time_limit(5m)
  play(() => {
    (ann, filling) = (loose_layers(), fillings[each(0..fillings.size)])

    // This is over before the form is opened.
    correct(ann, 20, 19)
    record_layer(ann, 20, "Gully")
    tab = fill(ann, filling)
    entries = journal_of(ann).size
    press_after(tab, each(false, true), () => {
      record_layer(ann, 30, "Pit")
      correct(ann, 19, 31)
      record_layer(ann, 19, "Wall")
      correct(ann, 21, 2)
      wait(10s)
      correct(ann, 2, 21)
    })

    expect tab.count(css("dialog")) == 0 and journal_of(ann).size == entries + 6
  })
}

// Places in `numbers`.
type Place = Int where 0 <= it <= 2
const numbers = [3, 20, 4]

type Move = correct(from: Place, to: Place) | remove(Place) | record(Place) | replace(Place) | press
type Moves = List<Move> where it.size <= 8

// A plain model, which tells layers apart by the move that recorded them.
data Holders {
  now: Map<Int, Int>,

  // The layers that have had each number since Bo opened his form, or was last warned of it.
  since: Map<Int, Set<Int>> = Map(),
}

fn Holders.make(edit self, move: Move, new_layer: Int, ann: TestClient) {
  match move {
    :correct(from, to) => if not @now.has(numbers[to])
        and @now.swap_remove(numbers[from]) is some(layer) {
      @now[numbers[to]] = layer
      correct(ann, numbers[from], numbers[to])
    }
    :remove(at) => if @now.swap_remove(numbers[at]) is not none { remove_layer(ann, numbers[at]) }
    :record(at) => if not @now.has(numbers[at]) {
      @now[numbers[at]] = new_layer
      record_layer(ann, numbers[at], "Clay")
    }
    :replace(at) => for part in [Move.remove(at), :record(at)] { @make(part, new_layer, ann) }
    :press => {}
  }
}

// Bo's form says that 3 lies on a number that may be free when he types it.
fn expect_saved_as_chosen(moves: [Move], lower: Int, is_offline: Bool) {
  (ann, tab) = (loose_layers(), open_panel(3))
  tab.click("Add a layer that 3 lies on")
  tab.type("Lower layer", "{lower}")
  tab.focus("Cancel")
  var holders = Holders { now: Map.of_pairs([(3, -1), (20, -2)]) }
  for i, move in moves + [Move.press, Move.press] {
    for number, layer in holders.now { holders.since.get_or_insert(number, Set()).add(layer) }
    holders.make(move, i, ann)
    if move is not :press {
      if is_offline { tab.set_network(:offline) }
      continue
    }

    press_after(tab, false, () => {})
    held = [3, lower].filter(number => holders.now.has(number))
    passed = held.filter(number => holders.since[number].size > 1)
    is_saved = saved_record(ann).sequence.lies_on(3, lower)
    expect is_saved == (held.size == 2 and passed.is_empty())
    if is_saved { return }
    for number in passed {
      expect tab.has_text(css(".form-error"), "Layer {number} is now")
      holders.since.swap_remove(number)
    }
  }
}

test "whatever becomes of the numbers, a save reaches only layers that were chosen or warned of" (
  moves: Moves,
  is_lower_free: Bool,
  is_offline: Bool,
) {
  set_time_limit(5m)
  play(() => expect_saved_as_chosen(moves, if is_lower_free { 4 } else { 20 }, is_offline))
}

test "a warning about one number doesn't stand for another, or for its next layer" {
  play(() => {
    moves = each<List<Move>>(
      [:replace(0), :remove(1), :press, :record(1)],
      [:replace(0), :press, :replace(0)],
      [:correct(0, 2), :correct(1, 0), :correct(2, 1)],
    )
    expect_saved_as_chosen(moves, 20, each(false, true))
  })
}
