// What the reviewer and readers are told of two small editions. Each answer was worked out by hand.
import calls { Edit }
import test_tabs { BrowserTab, css, open_tab }
import server/scenarios { TestClient }
import ../../share/excavation { Site }
import ../../share/record { Conclusion, Find, Layer, coin, laid_by }
import ../citations
import ../conclusions
import ../editions
import ../finds
import ../helpers/excavations { flavian_floor, mill_lane, open_mill_lane }
import ../helpers/users { joined, signed_in }
import ../helpers/work { journal_of, publish_now, record_layer, remove_find, saved_record }
import ../layers
import ../main { play }
import ../records
import ../sites

with scenarios, test_tabs

// Opens Mill Lane with just a floor (1), and returns the city archaeologist.
fn with_floor() -> TestClient {
  admin = open_mill_lane(summary: "A shop.")
  record_layer(admin, 1, "Floor")
  admin
}

// Publishes the floor with a coin of AD 50, and a conclusion that needs it by AD 68.
fn with_first_edition() -> TestClient {
  admin = with_floor()
  admin.send(Server.finds.add("MIL27", coin(1, 50)))
  admin.send(Server.conclusions.add("MIL27", laid_by(1, 68)))
  _ = publish_now(admin)
  admin
}

fn add_upper_floor(admin: TestClient) {
  admin.send(Server.layers.add("MIL27", 2, Layer { title: "Upper floor" }, below: [1]))
  admin.send(Server.finds.add("MIL27", coin(2, 120)))
}

fn revise(admin: TestClient, conclusion: Conclusion) {
  _ = admin.send(Server.conclusions.update("MIL27", 1, Edit.of(laid_by(1, 68), conclusion)))
}

// Looks at the review, publishes edition 2, and looks at its Changes as a visitor.
fn in_review_and_changes(admin: TestClient, look: fn(BrowserTab)) {
  look(admin.open_tab("/sites/MIL27/record?show=changes"))
  expect publish_now(admin) == 2
  look(open_tab("/sites/MIL27/editions/2?show=changes", browser: "visitor"))
}

test "a conclusion that's moved to a new layer, and is overturned there, is reported everywhere" {
  play(() => {
    (admin, bo) = (with_first_edition(), joined("bo"))
    bo.send(Server.citations.cite("MIL27", 1))
    add_upper_floor(admin)
    revise(admin, laid_by(2, 68))
    in_review_and_changes(admin, tab => {
      expect tab.texts(css(".stats dd")) == ["0", "0", "1", "0"]
      expect tab.texts(css(".overturned h3")) == ["Layer 2 is early"]
      expect tab.texts(css(".overturned .why")) == [
        "It needs 2 Upper floor by AD 68, but that layer is no earlier than AD 120. Find 2, Coin (AD 120), in layer 2, is against it.",
        "Before, it read “Layer 1 is early” and needed 1 Floor by AD 68.",
      ]
    })

    tab = bo.open_tab("/")
    expect tab.texts(css(".change-badges .badge")) == ["1 conclusion overturned"]
    expect tab.texts(css(".citation.warning a"))
      == ["Since then: 0 dates changed, 1 conclusion overturned."]
    tab.visit("/sites/MIL27/editions/2?show=editions")
    expect tab.texts(css(".edition .badge")) == ["1 conclusion overturned"]
  })
}

test "a conclusion that's revised to a year before its layer's date is overturned" {
  play(() => {
    admin = with_first_edition()
    revise(admin, laid_by(1, 40))
    in_review_and_changes(admin, tab => {
      expect tab.texts(css(".stats dd")) == ["0", "0", "1", "0"]
      expect tab.texts(css(".overturned .why")) == [
        "It needs 1 Floor by AD 40, but that layer is no earlier than AD 50. Find 1, Coin (AD 50), in layer 1, is against it.",
        "Before, it needed 1 Floor by AD 68.",
      ]
    })
  })
}

test "a conclusion that's overturned in both its wordings is reported once, with both" {
  play(() => {
    admin = with_first_edition()
    add_upper_floor(admin)
    admin.send(Server.finds.add("MIL27", coin(1, 80)))
    revise(admin, laid_by(1, 75))
    in_review_and_changes(admin, tab => {
      expect tab.texts(css(".stats dd")) == ["1", "0", "1", "0"]
      expect tab.texts(css(".overturned .why")) == [
        "It needs 1 Floor by AD 75, but that layer is now no earlier than AD 80. Find 3, Coin, made in AD 80 or later, was recorded in layer 1.",
        "Before, it needed 1 Floor by AD 68. That's overturned too. Find 3, Coin (AD 80), in layer 1, is against it.",
      ]
    })
  })
}

test "a conclusion that's overturned though its layer's date fell names the find that's left" {
  play(() => {
    admin = with_first_edition()
    admin.send(Server.finds.add("MIL27", coin(1, 45)))
    _ = admin.send(Server.finds.update("MIL27", 1, Edit.of(coin(1, 50), coin(1, 30))))
    revise(admin, laid_by(1, 40))
    in_review_and_changes(admin, tab => {
      expect tab.texts(css(".stats dd")) == ["0", "1", "1", "0"]
      expect tab.texts(css(".overturned .why"))[0]
        == "It needs 1 Floor by AD 40, but that layer is no earlier than AD 45. Find 2, Coin (AD 45), in layer 1, is against it."
    })
  })
}

test "a conclusion isn't reported if it's revised to its layer's very date, or is new and stands" {
  play(() => {
    admin = with_first_edition()
    if each(true, false) {
      revise(admin, laid_by(1, 50))
    } else {
      add_upper_floor(admin)
      admin.send(Server.conclusions.add("MIL27", laid_by(2, 120)))
    }

    in_review_and_changes(admin, tab => {
      expect tab.texts(css(".stats dd")) == ["0", "0", "0", "0"]
    })

    expect open_tab("/sites/MIL27/editions/2?show=editions").count(css(".change-badges")) == 0
  })
}

test "a first edition's review reports a conclusion that's overturned, and the edition counts it" {
  play(() => {
    (admin, year) = (open_mill_lane(), each(250, 100))
    record_layer(admin, 30, "Hearth")
    admin.send(Server.conclusions.add("MIL27", laid_by(30, 100)))
    admin.send(Server.finds.add("MIL27", coin(30, year)))
    tab = admin.open_tab("/sites/MIL27/record?show=changes")
    count = if year == 250 { 1 } else { 0 }
    expect tab.texts(css(".stats dd")) == ["0", "0", "{count}", "0"]
    expect tab.texts(css(".overturned .why")) == List<Text>.filled(
      count,
      "It needs 30 Hearth by AD 100, but that layer is no earlier than AD 250. Find 1, Coin (AD 250), in layer 30, is against it.",
    )
    _ = publish_now(admin)

    record_layer(admin, 31, "Ash")
    in_review_and_changes(admin, later => {
      expect later.texts(css(".stats dd")) == ["0", "0", "0", "0"]
    })

    expect admin.send(Server.editions.list("MIL27")).map(it => it.overturned) == [0, count]
  })
}

test "a new conclusion that an old find is against is reported everywhere" {
  play(() => {
    (ann, bo) = (flavian_floor(), joined("bo"))
    bo.send(Server.citations.cite("MIL27", 1))
    augustan = Conclusion { ..laid_by(2, 14), statement: "The gravel is Augustan" }
    ann.send(Server.conclusions.add("MIL27", augustan))
    in_review_and_changes(signed_in("admin"), tab => {
      expect tab.texts(css(".stats dd")) == ["0", "0", "1", "0"]
      expect tab.texts(css(".overturned :is(h3, .why)")) == [
        "The gravel is Augustan",
        "It needs 2 Gravel by AD 14, but that layer is no earlier than AD 50. Find 1, Coin (AD 50), in layer 2, is against it.",
      ]
    })

    expect bo.open_tab("/").texts(css(".citation.warning a"))
      == ["Since then: 0 dates changed, 1 conclusion overturned."]
  })
}

fn revise_flavian(excavator: TestClient, layer: Int, year: Int) {
  saved = saved_record(excavator).conclusions[1]
  revised = Conclusion { ..laid_by(layer, year), statement: saved.statement }
  _ = excavator.send(Server.conclusions.update("MIL27", 1, Edit.of(saved, revised)))
}

// Edition 2 overturns the Flavian floor with a coin of AD 120. A coin of AD 200 is then recorded.
fn overturned_floor() -> TestClient {
  ann = flavian_floor()
  ann.send(Server.finds.add("MIL27", coin(2, 120)))
  _ = publish_now(signed_in("admin"))
  ann.send(Server.finds.add("MIL27", coin(2, 200)))
  ann
}

test "a conclusion that's revised to fit the old date is overturned again by the new one" {
  play(() => {
    revise_flavian(overturned_floor(), 1, 150)
    _ = publish_now(signed_in("admin"))
    tab = open_tab("/sites/MIL27/editions/3?show=changes")
    expect tab.texts(css(".stats dd")) == ["2", "0", "1", "0"]
    expect tab.texts(css(".overturned .why")) == [
      "It needs 1 Floor by AD 150, but that layer is now no earlier than AD 200. Find 3, Coin, made in AD 200 or later, was recorded in layer 2.",
      "Before, it needed 1 Floor by AD 96. That's overturned too. Find 3, Coin (AD 200), in layer 2, is against it.",
    ]
  })
}

test "an overturned conclusion that's moved to a new layer is only reported to those who saw it stand" {
  play(() => {
    ann = overturned_floor()
    ann.send(Server.layers.add("MIL27", 3, Layer { title: "Yard" }, below: [1]))
    revise_flavian(ann, 3, 150)
    _ = publish_now(signed_in("admin"))
    tab = open_tab("/sites/MIL27/editions/3?show=changes")
    expect tab.texts(css(".stats dd")) == ["2", "0", "0", "0"]
    tab.click("Edition 1")
    expect tab.texts(css(".stats dd")) == ["2", "0", "1", "0"]
    expect tab.texts(css(".overturned .why"))[0]
      == "It needs 3 Yard by AD 150, but that layer is no earlier than AD 200. Find 3, Coin (AD 200), in layer 2, is against it."
  })
}

test "the journal tells each save in turn, and the amendments tell what they come to" {
  play(() => {
    ann = flavian_floor()
    ann.send(Server.layers.add("MIL27", 3, Layer { title: "Dump" }, above: [1], below: [2]))
    ann.send(Server.finds.add("MIL27", coin(3, 80)))
    revise_flavian(ann, 3, 96)
    ann.send(Server.layers.unrelate("MIL27", 1, 2))

    revised = "Revised “The floor is Flavian” (layer 1 by AD 96) to “The floor is Flavian” (layer 3 by AD 96)"
    expect journal_of(ann)[..4].reversed() == [
      "Recorded layer 3, Dump, under 1, on 2",
      "Recorded find 2, Coin (AD 80), in layer 3",
      revised,
      "Withdrew that layer 1 lies on 2",
    ]
    expect ann.open_tab("/sites/MIL27/record?show=changes").texts(css(".amendments li")) == [
      "Added layer 3, Dump, which is no earlier than AD 80",
      "Recorded that layer 1 lies on 3",
      "Recorded that layer 3 lies on 2",
      "Withdrew that layer 1 lies on 2",
      "Added find 2, Coin (AD 80), in layer 3",
      revised,
    ]
  })
}

fn mark_intrusive(admin: TestClient, number: Int, layer: Int, year: Int) {
  marking = Edit.of(coin(layer, year), coin(layer, year, is_intrusive: true))
  _ = admin.send(Server.finds.update("MIL27", number, marking))
}

test "a fallen date accounts for each find that was later than the new one, and no other" {
  play(() => {
    admin = with_floor()
    admin.send(Server.layers.add("MIL27", 2, Layer { title: "Gravel" }, above: [1]))
    for year in [300, 250, 50, 50] { admin.send(Server.finds.add("MIL27", coin(2, year))) }
    admin.send(Server.conclusions.add("MIL27", laid_by(1, 100)))
    _ = publish_now(admin)
    mark_intrusive(admin, 1, 2, 300)
    _ = admin.send(Server.finds.update("MIL27", 2, Edit.of(coin(2, 250), coin(2, 40))))
    remove_find(admin, 4)

    reasons: List<Text> = [
      "Find 1, Coin, was marked as intrusive.",
      "Find 2, Coin, was redated from AD 250 to AD 40.",
    ]
    in_review_and_changes(admin, tab => {
      expect tab.texts(css(".stats dd")) == ["0", "2", "0", "1"]
      expect tab.texts(css(".cause h3")) == [reasons.join(" ")]
      expect tab.texts(css(".cause .shift :is(del, ins)")) == ["AD 300", "AD 50", "AD 300", "AD 50"]
      expect tab.texts(css(".reversal .why")) == [
        "It needs 1 Floor by AD 100, and that layer could now be as early as AD 50. {reasons.join(" ")}",
      ]
      expect tab.is_visible("Removed find 4, Coin (AD 50), in layer 2")
      tab.click(css(".cause .layer-link", text: "2 Gravel"))
      expect tab.texts(css(".lost-finds li")) == reasons
    })
  })
}

test "readers are told of the relation that cut a coin off, and not of one that a new layer replaced" {
  play(() => {
    (ann, admin) = (mill_lane(), signed_in("admin"))
    ann.send(Server.finds.add("MIL27", coin(3, 200)))
    _ = publish_now(admin)
    ann.send(Server.layers.add("MIL27", 4, Layer { title: "Dump" }, above: [1], below: [2]))
    for upper in 1..=2 { ann.send(Server.layers.unrelate("MIL27", upper, upper + 1)) }
    _ = publish_now(admin)
    tab = open_tab("/sites/MIL27/editions/2?show=changes")
    expect tab.texts(css(".cause h3"))
      == ["Find 1, Coin, stopped counting because layer 2 is no longer recorded as lying on 3."]
    expect tab.texts(css(".cause b")) == ["1", "2"]
  })
}

test "three of a hoard are named among the changes, and all of it in the layer's panel" {
  play(() => {
    (admin, years) = (with_floor(), [200, 300, 300, 250, 100])
    for year in years { admin.send(Server.finds.add("MIL27", coin(1, year))) }
    admin.send(Server.conclusions.add("MIL27", laid_by(1, 68)))
    _ = publish_now(admin)
    for i, year in years { mark_intrusive(admin, i + 1, 1, year) }

    reasons = [2, 3, 4, 1, 5].map(number => "Find {number}, Coin, was marked as intrusive.")
    in_brief = "{reasons[..3].join(" ")} There are more, which the layer's panel names."
    in_review_and_changes(admin, tab => {
      expect tab.texts(css(".cause h3")) == [in_brief]
      expect tab.texts(css(".reversal .why"))
        == ["It needs 1 Floor by AD 68, and that layer now has no date. {in_brief}"]
      tab.click(css(".cause .layer-link"))
      expect tab.texts(css(".lost-finds li")) == reasons
    })
  })
}

fn describe(admin: TestClient, site: Site) {
  saved = admin.send(Server.records.workbench("MIL27")).version.site
  _ = admin.send(Server.sites.describe("MIL27", Edit.of(saved, site)))
}

// Each heading, and then the words under it.
fn passages(tab: BrowserTab) -> List<Text> { tab.texts(css(".passage :is(h3, p)")) }

test "a new summary, description and note are shown in full, to the reviewer and to readers" {
  play(() => {
    admin = with_first_edition()
    describe(admin, Site { name: "Mill Lane", summary: "A bakery." })
    floor = Layer { title: "Floor" }
    _ = admin.send(Server.layers.update("MIL27", 1, Edit.of(floor, Layer {
      ..floor,
      description: "Scorched clay.",
    })))

    admin.send(Server.finds.add("MIL27", Find { ..coin(1, 10), note: "From the sieve." }))
    in_review_and_changes(admin, tab => {
      expect passages(tab) == [
        "Summary", "Before: A shop.", "Now: A bakery.",
        "Description of layer 1, Floor", "Scorched clay.",
        "Note on find 2, Coin", "From the sieve.",
      ]
    })
  })
}

test "a summary is shown with its old and new words even if nothing else has changed" {
  play(() => {
    admin = with_first_edition()
    describe(admin, Site { name: "Mill Lane", summary: "A bakery." })
    in_review_and_changes(admin, tab => {
      expect passages(tab) == ["Summary", "Before: A shop.", "Now: A bakery."]
    })

    // The old words are those of the edition that's compared.
    describe(admin, Site { name: "Baker's Row" })
    _ = publish_now(admin)
    tab = open_tab("/sites/MIL27/editions/3?show=changes&since=1")
    expect passages(tab) == [
      "Name", "Before: Mill Lane", "Now: Baker's Row", "Summary", "Before: A shop.", "Now: (blank)",
    ]
  })
}

test "a first edition's review shows its name and summary, and the longest note in full" {
  play(() => {
    (admin, note) = (with_floor(), "x".repeat(2_000))
    admin.send(Server.finds.add("MIL27", Find { ..coin(1, 10), note }))
    expect passages(admin.open_tab("/sites/MIL27/record?show=changes"))
      == ["Name", "Mill Lane", "Summary", "A shop.", "Note on find 1, Coin", note]
  })
}
