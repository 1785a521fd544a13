// The team works on while the city archaeologist's note waits to be published.
import calls { Seen }
import test_tabs { BrowserTab, css }
import server/scenarios { TestClient, anonymous, wait }
import ../../share/record { coin }
import ../account { signed_in }
import ../editions { publish_now }
import ../finds { NumberedFind }
import ../main { play }
import ../people { invited }
import ../records { flavian_floor }

with scenarios, test_tabs

const note = "A coin of AD 60. The floor is still Flavian."

// Ann records find 2, of AD 60. The city archaeologist opens Changes and types the note.
fn begin_review(ann: TestClient) -> BrowserTab {
  ann.send(Server.finds.add("MIL27", coin(2, 60)))
  tab = signed_in("admin").open_tab("/sites/MIL27/record?show=changes")
  tab.type("Note to readers", note)
  tab
}

fn edition_count() -> Int { anonymous().send(Server.editions.list("MIL27")).size }

fn expect_stop(tab: BrowserTab) {
  editions = edition_count()
  tab.click(css(".publish .primary"))
  expect edition_count() == editions
  expect tab.has_text(css(".publish .form-error"), "The record has changed since you reviewed it.")
  expect tab.value("Note to readers") == note
}

test "a find that takes the place of the only one reviewed stops the first press" {
  play(() => {
    ann = flavian_floor()
    tab = begin_review(ann)
    ann.send(Server.finds.remove("MIL27", Seen.of(NumberedFind { number: 2, find: coin(2, 60) })))
    wait(10s)
    ann.send(Server.finds.add("MIL27", coin(2, 260)))
    wait(10s)
    expect_stop(tab)

    tab.click("Publish edition 2")
    expect tab.address() == "/sites/MIL27/editions/2?show=changes" and tab.is_visible(note)
    expect tab.texts(css(".moved-dates :is(b, del, ins)"))
      == ["1", "AD 50", "AD 260", "2", "AD 50", "AD 260"]
    expect tab.texts(css(".overturned h3")) == ["The floor is Flavian"]
  })
}

test "a note that was meant for an edition which a colleague has published stops at the next" {
  play(() => {
    ann = flavian_floor()
    tab = begin_review(ann)
    expect publish_now(invited("cy", :archaeologist).0) == 2
    wait(10s)
    ann.send(Server.finds.add("MIL27", coin(2, 260)))
    wait(10s)
    expect_stop(tab)
  })
}

test "the first press publishes if nobody has saved anything" {
  play(() => {
    tab = begin_review(flavian_floor())
    wait(1m)
    tab.click("Publish edition 2")
    expect edition_count() == 2
  })
}
