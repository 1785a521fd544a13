// A press of Publish is stopped once if something was saved that the reviewer may not have read.
import calls { Edit }
import test_tabs { BrowserTab, css }
import server/scenarios { TestClient, anonymous, becomes_true, wait }
import ../../share/excavation { Site }
import ../../share/record { coin }
import ../editions
import ../finds
import ../helpers/excavations { flavian_floor, with_sample }
import ../helpers/users { invited, signed_in }
import ../helpers/work { publish_now, remove_find, saved_record }
import ../main { play }
import ../records
import ../sites

with scenarios, test_tabs

const note = "A coin of AD 60. The floor is still Flavian."

// Ann records find 2, of AD 60. The city archaeologist opens Changes and types the note.
fn begin_review(ann: TestClient) -> BrowserTab {
  ann.send(Server.finds.add("MIL27", coin(2, 60)))
  tab = signed_in("admin").open_tab("/sites/MIL27/record?show=changes")
  tab.type("Note to readers", note)
  tab
}

fn edition_count() -> Int { anonymous().send(Server.editions.list("MIL27")).size }

fn expect_stop(tab: BrowserTab) {
  editions = edition_count()
  tab.click(css(".publish .primary"))
  expect edition_count() == editions
  expect tab.has_text(css(".publish .form-error"), "has changed since")
  expect tab.value("Note to readers") == note
}

test "a find that arrives during the review stops the first press of Publish" {
  play(() => {
    tab = with_sample().open_tab("/sites/SAMPLE/record?show=changes")
    tab.type("Note to readers", "A coin has been cleaned.")
    invited("bo", :excavator).0.send(Server.finds.add("SAMPLE", coin(119, 64)))
    expect becomes_true(15s, () => tab.count(css(".overturned")) == 3)

    tab.click("Publish edition 3")
    expect tab.has_text(css("body"), "has changed since")
    expect anonymous().send(Server.editions.list("SAMPLE")).size == 2
    tab.click("Publish edition 3")
    expect anonymous().send(Server.editions.list("SAMPLE")).size == 3
  })
}

test "a find that takes the place of the only one reviewed stops the first press" {
  play(() => {
    ann = flavian_floor()
    tab = begin_review(ann)
    remove_find(ann, 2)
    wait(10s)
    ann.send(Server.finds.add("MIL27", coin(2, 260)))
    wait(10s)
    expect_stop(tab)

    tab.click("Publish edition 2")
    expect tab.address() == "/sites/MIL27/editions/2?show=changes" and tab.is_visible(note)
    expect tab.texts(css(".moved-dates :is(b, del, ins)"))
      == ["1", "AD 50", "AD 260", "2", "AD 50", "AD 260"]
    expect tab.texts(css(".overturned h3")) == ["The floor is Flavian"]
  })
}

test "a note that was meant for an edition which a colleague has published stops at the next" {
  play(() => {
    ann = flavian_floor()
    tab = begin_review(ann)
    expect publish_now(invited("cy", :archaeologist).0) == 2
    wait(10s)
    ann.send(Server.finds.add("MIL27", coin(2, 260)))
    wait(10s)
    expect_stop(tab)
  })
}

test "the first press publishes if nobody has saved anything" {
  play(() => {
    tab = begin_review(flavian_floor())
    wait(1m)
    tab.click("Publish edition 2")
    expect edition_count() == 2
  })
}

// Each of the first two undoes itself if it's repeated, so the work often matches an edition again.
type Event =
  | record_or_remove_find
  | rename_or_rename_back
  | colleague_publishes
  | reviewer_records_find
  | look_at_sequence
  | reload
  | press_if_unread

type Events = List<Event> where it.size <= 6

fn record_or_remove_find(ann: TestClient) {
  if saved_record(ann).finds.keys().first_where(number => number > 1) is some(number) {
    remove_find(ann, number)
  } else {
    ann.send(Server.finds.add("MIL27", coin(2, 260)))
  }
}

fn rename_or_rename_back(cy: TestClient) {
  site = cy.send(Server.records.workbench("MIL27")).version.site
  name = if site.name == "Mill Lane" { "The mint" } else { "Mill Lane" }
  _ = cy.send(Server.sites.describe("MIL27", Edit.of(site, Site { name })))
}

fn record_own_find(tab: BrowserTab) {
  tab.click("Record a find")
  tab.type("What it is", "Coin")
  tab.type("Found in layer", "2")
  tab.type("Made no earlier than", "70")
  tab.click("Save find")
}

fn has_changes(ann: TestClient) -> Bool { ann.send(Server.records.workbench("MIL27")).has_changes }

// Presses are stopped just while something has been saved since the note or the last warning.
fn expect_one_warning(events: [Event]) {
  (ann, cy) = (flavian_floor(), invited("cy", :archaeologist).0)
  tab = begin_review(ann)
  var is_unread = false
  for event in events {
    match event {
      :record_or_remove_find => record_or_remove_find(ann)
      :rename_or_rename_back => rename_or_rename_back(cy)
      :colleague_publishes => if has_changes(ann) { _ = publish_now(cy) }
      :reviewer_records_find => record_own_find(tab)
      :look_at_sequence => if tab.address().ends_with("changes") { tab.click("Sequence") }
      :reload => tab.reload()
      :press_if_unread => if is_unread and has_changes(ann) {
        tab.click("Changes")
        expect_stop(tab)
        is_unread = false
      }
    }

    if event is not (:look_at_sequence | :reload | :press_if_unread) { is_unread = true }
    wait(10s)
  }

  if not has_changes(ann) {
    record_or_remove_find(ann)
    wait(10s)
  }

  tab.click("Changes")
  if is_unread { expect_stop(tab) }
  wait(1s)
  tab.click(css(".publish .primary"))
  expect anonymous().send(Server.editions.list("MIL27"))[0].note == note
}

test "whatever is saved once the note is begun, the next press is stopped, and only that one" (
  events: Events,
) {
  set_time_limit(5m)
  play(() => expect_one_warning(events))
}

test "the press is stopped after a change that's undone, the reviewer's own, or a reload" {
  set_time_limit(2m)
  play(
    () => expect_one_warning(
      each<List<Event>>(
        [:rename_or_rename_back, :rename_or_rename_back],
        [:reviewer_records_find],
        [:record_or_remove_find, :record_or_remove_find, :reload],
        [:look_at_sequence, :rename_or_rename_back],
        [:rename_or_rename_back, :press_if_unread, :colleague_publishes],
      )
    )
  )
}

test "a press that's made offline is stopped by an edition, though the work is as it was reviewed" {
  play(() => {
    (ann, cy) = (flavian_floor(), invited("cy", :archaeologist).0)
    tab = begin_review(ann)
    tab.set_network(:offline)
    rename_or_rename_back(cy)
    _ = publish_now(cy)
    rename_or_rename_back(cy)
    tab.click("Publish edition 2")
    tab.set_network(:ok)
    wait(15s)
    expect edition_count() == 2 and tab.value("Note to readers") == note
    expect tab.has_text(css(".publish .form-error"), "has changed since you reviewed it")
    tab.click("Publish edition 3")
    expect edition_count() == 3
  })
}

test "before the note is begun, a colleague's save stops the first press, but not one's own" {
  play(() => {
    (ann, is_own) = (flavian_floor(), each(false, true))
    ann.send(Server.finds.add("MIL27", coin(2, 60)))
    tab = signed_in("admin").open_tab("/sites/MIL27/record?show=changes")
    if is_own { record_own_find(tab) } else { ann.send(Server.finds.add("MIL27", coin(2, 70))) }
    wait(10s)
    tab.type("Note to readers", note)
    if not is_own { expect_stop(tab) }
    wait(1s)
    tab.click("Publish edition 2")
    expect edition_count() == 2
  })
}

test "a stopped press says whether the change came while the note was on the screen" {
  play(() => {
    (ann, is_away) = (flavian_floor(), each(false, true))
    tab = begin_review(ann)
    if is_away { tab.click("Sequence") }
    ann.send(Server.finds.add("MIL27", coin(2, 70)))
    wait(10s)
    tab.click("Changes")
    expect_stop(tab)
    expect tab.texts(css(".publish .form-error"))
      == if is_away {
        ["The record has changed since you reviewed it. Look over the changes, and publish again."]
      } else {
        [
          "That wasn't saved, because this has changed since you opened it. Please check it and try again.",
        ]
      }
  })
}

test "a note that's typed on is still about what was shown at its start, unless it's erased" {
  play(() => {
    (tab, is_erased) = (begin_review(flavian_floor()), each(false, true))
    record_own_find(tab)
    tab.type("Note to readers", if is_erased { "" } else { "A coin" })
    tab.type("Note to readers", note)
    if not is_erased { expect_stop(tab) }
    wait(1s)
    tab.click("Publish edition 2")
    expect edition_count() == 2
  })
}
