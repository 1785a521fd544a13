import calls { Edit }
import test_tabs { css }
import server/scenarios { TestClient, kill, start }
import ../share/record { Layer, coin }
import ./finds
import ./helpers/excavations { mill_lane }
import ./helpers/users { invited, joined, rename_to, signed_in }
import ./helpers/work { record_layer }
import ./layers
import ./main { play }
import ./people

test "the journal says who changed what, and leaves out what changed nothing"
    with scenarios, test_tabs {
  play(() => {
    (ann, bo) = (mill_lane(), invited("bo", :excavator).0)
    bo.send(Server.finds.add("MIL27", coin(2, 100)))
    _ = ann.send(
      Server.finds.update("MIL27", 1, Edit.of(coin(2, 100), coin(3, 100, is_intrusive: true)))
    )
    wall = Layer { title: "Wall", kind: :structure, description: "Flint" }
    _ = bo.send(Server.layers.update("MIL27", 1, Edit.of(Layer { title: "Floor" }, wall)))
    bo.send(Server.layers.relate("MIL27", 1, 2))
    expect bo.send(Server.layers.relate("MIL27", 3, 1)) fails _

    tab = bo.open_tab("/sites/MIL27/record?show=journal")
    expect tab.texts(css(".journal .prose")) == [
      "Edited layer 1, Wall: renamed from “Floor”, reclassified from deposit to wall or structure, described anew",
      "Edited find 1, Coin: moved from layer 2 to 3, marked as intrusive",
      "Recorded find 1, Coin (AD 100), in layer 2",
      "Recorded layer 3, Clay, under 2",
      "Recorded layer 2, Gravel, under 1",
      "Recorded layer 1, Floor",
    ]
    expect tab.texts(css(".journal b")) == ["bo", "ann", "bo", "ann", "ann", "ann"]
    expect joined("cy").send(Server.journal.page("MIL27", none)) fails e and e.kind is :forbidden
  })
}

test "older entries start where the newest end" with scenarios, test_tabs {
  play(() => {
    ann = mill_lane()
    for year in 1..=48 { ann.send(Server.finds.add("MIL27", coin(2, year))) }
    tab = ann.open_tab("/sites/MIL27/record?show=journal")
    expect tab.count(css(".journal li")) == 50
    tab.click("Older entries")
    expect tab.texts(css(".journal .prose")) == ["Recorded layer 1, Floor"]
  })
}

// The authors of the journal's entries, newest first.
fn credited(excavator: TestClient) -> List<Text> {
  excavator.send(Server.journal.page("MIL27", none)).entries.map(entry => entry.author)
}

test "an entry keeps its author's name of the time, and a colleague's name is refused"
    with scenarios, test_tabs {
  play(() => {
    (ann, bo) = (mill_lane(), invited("bo", :excavator).0)
    rename_to(ann, "Trench A")
    rename_to(bo, "Trench B")
    record_layer(ann, 4, "Pit")
    tab = ann.open_tab("/account")
    tab.type("Your name", " trench b")
    tab.click("Change name")
    expect tab.is_visible("Someone else on the team has that name.")
    tab.type("Your name", "Trench C")
    tab.click("Change name")
    record_layer(ann, 5, "Wall")
    rename_to(joined("cy"), "Trench B")

    authors: List<Text> = ["Trench C", "Trench A", "ann", "ann", "ann"]
    tab.visit("/sites/MIL27/record?show=journal")
    expect tab.texts(css(".journal b")) == authors
    kill()
    start([])
    expect credited(bo) == authors
  })
}

test "whatever becomes of an author's name or account, their entries are credited as they were"
    with scenarios {
  play(() => {
    (ann, admin) = (mill_lane(), signed_in("admin"))
    (bo, bo_id) = invited("bo", each(:excavator, :archaeologist))
    for member in [copy ann, copy bo, copy admin] {
      member.send(Server.finds.add("MIL27", coin(2, 100)))
    }

    as_saved = credited(ann)
    if each(false, true) {
      // A reader may take any name.
      admin.send(Server.people.set_role(bo_id, :reader))
      rename_to(bo, "ann")
      if each(false, true) { admin.send(Server.people.set_role(bo_id, :excavator)) }
    } else {
      rename_to(ann, "Ann Smith")
      rename_to(bo, "ann")
      rename_to(admin, "bo")
    }

    if each(false, true) { admin.send(Server.people.set_disabled(bo_id, true)) }
    expect credited(ann) == as_saved
  })
}

test "an entry from before names were kept shows its author's present name" {
  var db = State {}
  db.names.insert("id", "Trench C")
  expect author_of(db, JournalEntry { author_id: "id", at: Moment.epoch(), text: "Dug" })
    == "Trench C"
}
