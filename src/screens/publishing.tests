// The city archaeologist reviews the team's work, writes a note to readers and publishes.
import test_tabs { css, open_tab }
import server/scenarios { anonymous, becomes_true }
import ../../share/record { coin }
import ../editions
import ../finds
import ../helpers/excavations { with_sample }
import ../helpers/tabs { enter_layer, sign_in_by_form }
import ../helpers/users { invited, signed_in }
import ../helpers/work { publish_now }
import ../main { play }

with scenarios, test_tabs

test "the example in README.md goes as it says" {
  play(() => {
    tab = open_tab("/")
    tab.click("Sign in")
    sign_in_by_form(tab, "admin", "a-password")
    for button in ["Load a sample excavation", "Load it", "Working record", "Record a find"] {
      tab.click(button)
    }

    tab.type("What it is", "As of Nero")
    enter_layer(tab, "Found in layer", 119)
    tab.type("Made no earlier than", "AD 64")
    street = "The street was laid out within a few years of the conquest."
    expect tab.is_visible("This would move 2 dates and overturn 1 conclusion.")
    expect tab.is_visible("Overturns {street}")

    tab.click("Save find")
    tab.click("Review and publish")
    overturned = tab.texts(css(".overturned h3"))
    expect overturned.size == 3 and overturned.has(street)
    tab.type("Note to readers", "The street is later than we thought.")
    tab.click("Publish edition 3")
    expect tab.address() == "/sites/SAMPLE/editions/3?show=changes"
    expect tab.texts(css(".overturned h3")) == overturned
  })
}

test "what the city archaeologist reviews is what readers are then told" {
  play(() => {
    tab = with_sample().open_tab("/sites/SAMPLE/record")
    reader = open_tab("/sites/SAMPLE/editions/2", browser: "reader")
    expect not reader.received_text().contains("Sestertius")
    tab.click("Review and publish")
    reviewed = tab.texts(css(".finding, .amendments"))
    expect tab.texts(css(".overturned h3"))
      == ["The well was dug under Trajan.", "The town house was built under the Flavian emperors."]

    tab.type("Note to readers", "A coin has been cleaned.")
    tab.click("Publish edition 3")
    expect tab.address() == "/sites/SAMPLE/editions/3?show=changes"
    tab.click("Working record")
    expect tab.is_visible("The same as edition 3") and not tab.is_visible("Review and publish")

    reader.reload()
    reader.click("See what has changed since")
    expect reader.is_visible("A coin has been cleaned.")
    expect reader.texts(css(".finding, .amendments")) == reviewed
  })
}

test "the note to readers is still there after a look at a layer" {
  play(() => {
    tab = with_sample().open_tab("/sites/SAMPLE/record?show=changes")
    tab.type("Note to readers", "A coin has been cleaned.")
    tab.click(css(".overturned .layer-link", text: "115 Oak-lined well"))
    tab.click("Review and publish")
    expect tab.value("Note to readers") == "A coin has been cleaned."
  })
}

test "wherever the reviewer goes meanwhile, their note is kept until it's published" {
  play(() => {
    tab = with_sample().open_tab("/sites/SAMPLE/record?show=changes")
    tab.type("Note to readers", "A coin has been cleaned.")
    tab.click(
      each("Sequence", "Conclusions", "Layers", "Finds", "Editions", "Journal", "Post Quem")
    )
    expect not tab.has_text(css("body"), "may not have been saved")
    if each(false, true) { tab.reload() }
    tab.click(if tab.address() == "/" { "Working record" } else { "Sequence" })
    tab.click("Changes")
    tab.click("Publish edition 3")
    expect anonymous().send(Server.editions.list("SAMPLE"))[0].note == "A coin has been cleaned."

    signed_in("admin").send(Server.finds.add("SAMPLE", coin(119, 64)))
    tab.click("Working record")
    tab.click("Changes")
    expect tab.value("Note to readers") == ""
  })
}

test "a note can still be copied if a colleague publishes first" {
  play(() => {
    tab = with_sample().open_tab("/sites/SAMPLE/record?show=changes")
    tab.type("Note to readers", "A coin has been cleaned.")
    _ = publish_now(invited("cy", :archaeologist).0, "SAMPLE")
    expect becomes_true(15s, () => tab.is_visible("Nothing has changed since edition 3."))
    expect tab.has_text(css("body"), "A coin has been cleaned.")
  })
}

test "an excavator sees the unpublished changes, but has no way to publish them" {
  play(() => {
    _ = with_sample()
    tab = invited("bo", :excavator).0.open_tab("/sites/SAMPLE/record?show=changes")
    expect tab.texts(css(".stats dd")) == ["4", "0", "2", "0"]
    expect tab.count(css("form")) == 0 and not tab.is_visible("Edit the name and summary")
  })
}

test "a new name reaches readers with the next edition" {
  play(() => {
    admin = with_sample()
    _ = publish_now(admin, "SAMPLE")
    tab = admin.open_tab("/sites/SAMPLE/record?show=changes")
    expect tab.is_visible("Nothing has changed since edition 3.")
    tab.click("Edit the name and summary")
    tab.type("Name", "Cheapside")
    tab.click("Save")
    reader = open_tab("/", browser: "reader")
    expect tab.texts(css("h1")) == ["Cheapside"] and reader.texts(css("h2")) == ["Cheap Street"]

    expect tab.is_visible("Only the excavation's name or summary has changed.")
    tab.type("Note to readers", "The street has been renamed.")
    tab.click("Publish edition 4")
    reader.reload()
    expect reader.texts(css("h2")) == ["Cheapside"]
  })
}
