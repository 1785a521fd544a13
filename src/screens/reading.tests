// A visitor reads the sample's editions. Each answer was worked out by hand from cheap_street.stet.
import test_tabs { css, open_tab }
import server/scenarios
import ../../share/record
import ../finds
import ../helpers/excavations { with_sample }
import ../helpers/tabs { choose_layer, drawn_dates }
import ../helpers/users { signed_in }
import ../helpers/work { publish_now }
import ../layers
import ../main { play }
import ../sites

with scenarios, test_tabs

test "the sample is only loaded once that's agreed, and a visitor then finds it" {
  play(() => {
    visitor = open_tab("/", browser: "visitor")
    expect not visitor.is_visible("Load a sample excavation")
    admin = signed_in("admin")
    tab = admin.open_tab("/")
    tab.click("Load a sample excavation")
    expect tab.is_visible("It's invented. It will be public at once, and it can never be removed.")
    if each(true, false) { tab.click("Cancel") } else { tab.press("escape") }
    expect admin.send(Server.sites.list()).is_empty()

    tab.click("Load a sample excavation")
    tab.click("Load it")
    expect tab.address() == "/sites/SAMPLE/editions/2"
    visitor.reload()
    expect visitor.is_visible("Edition 2, Mar 1, 2027 · 20 layers, 15 finds")
    expect visitor.texts(css(".change-badges .badge"))
      == ["7 dates changed", "1 conclusion overturned"]
    visitor.click("Read edition 2")
    expect visitor.texts(css(".tally dd")) == ["20", "19", "15"]
    expect visitor.texts(css(".fallen .layer-link")) == ["108 Dolphin mosaic"]
  })
}

test "the matrix gives each layer its date, and marks those that have moved" {
  play(() => {
    _ = with_sample()
    tab = open_tab("/sites/SAMPLE/editions/1")
    top = "AD 1860, AD 1660, AD 364, AD 1240, AD 364, AD 364"
    expect drawn_dates(tab)
      == "{top}, AD 120, AD 120, AD 81, AD 330, AD 70, AD 47, AD 104, AD 104, AD 81, AD 81, AD 81, AD 47, 100 BC, No date"
    expect tab.texts(css(".layer:has(.alarm) .layer-number")) == ["117"]

    tab.visit("/sites/SAMPLE/editions/2")
    expect drawn_dates(tab)
      == "{top}, ▲ AD 271, ▲ AD 271, ▼ AD 71, AD 330, ▲ AD 150, AD 47, AD 104, AD 104, ▼ AD 71, ▼ AD 41, ▼ AD 41, AD 47, 100 BC, No date"
    expect tab.texts(css(".layer:has(.alarm) .layer-number")) == ["108"]
    expect tab.texts(css(".layer:has(.coin) .layer-number")).join(" ")
      == "101 102 104 107 109 111 112 115 116 118 119 120"
    expect tab.count(css(".relation")) == 22
  })
}

test "choosing a layer shows its chain of evidence, in words and in the drawing" {
  play(() => {
    _ = with_sample()
    tab = open_tab("/sites/SAMPLE/editions/1")
    choose_layer(tab, 110)
    expect tab.is_visible("No earlier than AD 81")
    expect tab.texts(css(".chain li")) == [
      "110 Town house wall",
      "lies on 116 Levelling dump",
      "lies on 117 Burnt debris",
      "lies on 118 Shop's clay floor",
      "holds find 12, Dupondius of Domitian, made in AD 81 or later",
    ]
    expect tab.texts(css(".layer.in-chain .layer-number")) == ["110", "116", "117", "118"]
    expect tab.count(css(".relation.in-chain")) == 3
    expect tab.count(css(".relation.in-chain[aria-label='116 lies on 117']")) == 1
    expect tab.texts(css(".layer-conclusions .badge")) == ["Stands"]
  })
}

test "a layer lists its finds, what they say of it, and the layers that it touches" {
  play(() => {
    _ = with_sample()
    tab = open_tab("/sites/SAMPLE/editions/2?layer=107")
    expect tab.texts(css(".layer-finds .badge")) == ["Dates its layer", "Residual"]
    expect tab.texts(css(".above li")) == ["103 Cesspit", "105 Cobbled yard"]
    expect tab.texts(css(".below b")) == ["108", "111", "114"]
    choose_layer(tab, 118)
    expect tab.texts(css(".layer-finds .badge")) == ["Dates its layer", "Intrusive"]
    expect tab.is_visible("In edition 1: AD 81")
    expect tab.texts(css(".lost-finds li"))
      == ["Find 12, Dupondius of Domitian, was marked as intrusive."]
    choose_layer(tab, 109)
    expect tab.is_visible("In edition 1: AD 120") and not tab.is_visible("Why its date fell")
    choose_layer(tab, 121)
    expect tab.is_visible("No find in or beneath it counts toward one.")
  })
}

test "an address that leads nowhere says so" {
  play(() => {
    _ = with_sample()
    tab = open_tab(
      each("/sites/SAMPLE/editions/3", "/sites/SAMPLE/editions/0", "/sites/X/editions/1")
    )
    expect tab.is_visible("There's no such edition.")
  })
}

test "a reader of an old edition is led to each date that has changed, and why" {
  play(() => {
    _ = with_sample()
    tab = open_tab("/sites/SAMPLE/editions/1?show=changes")
    expect tab.is_visible("This is the first edition, so there's nothing to compare it with.")
    tab.click("See what has changed since")
    expect tab.texts(css(".stats dd")) == ["3", "4", "1", "1"]
    expect tab.texts(css(".cause h3")) == [
      "Find 15, Radiate of Tetricus, made in AD 271 or later, was recorded in layer 109.",
      "Find 12, Dupondius of Domitian, was marked as intrusive.",
      "Find 8, Square bottle, was redated from AD 70 to AD 150.",
    ]
    expect tab.texts(css(".cause b")) == ["108", "109", "110", "116", "117", "118", "112"]
    expect tab.texts(css(".cause del")).join(", ")
      == "AD 120, AD 120, AD 81, AD 81, AD 81, AD 81, AD 70"
    expect tab.texts(css(".cause ins")).join(", ")
      == "AD 271, AD 271, AD 71, AD 71, AD 41, AD 41, AD 150"
    expect tab.texts(css(".cause small"))[1..3]
      == ["Now from find 10, As of Vespasian", "Now from find 11, As of Claudius"]
    expect tab.count(css(".amendments li")) == 3

    expect tab.texts(css(".overturned .why")) == [
      "It needs 108 Dolphin mosaic by AD 138, but that layer is now no earlier than AD 271. Find 15, Radiate of Tetricus, made in AD 271 or later, was recorded in layer 109.",
    ]
    expect tab.texts(css(".reversal:not(.overturned) h3"))
      == ["The shop burned down in Boudica's revolt."]
    tab.click(css(".overturned .layer-link"))
    expect tab.is_visible("No earlier than AD 271")
  })
}

test "an edition can be compared with any earlier one" {
  play(() => {
    _ = publish_now(with_sample(), "SAMPLE")
    tab = open_tab("/sites/SAMPLE/editions/3?show=changes")
    expect tab.texts(css(".cause b")) == ["110", "114", "115", "116"]
    tab.click("Edition 1")
    expect tab.texts(css(".stats dd")) == ["7", "2", "3", "1"]
    expect tab.texts(css(".cause del")).join(", ")
      == "AD 120, AD 120, AD 81, AD 104, AD 104, AD 81, AD 70, AD 81, AD 81"
  })
}

test "a layer that's opened from a comparison is compared with the same edition" {
  play(() => {
    _ = publish_now(with_sample(), "SAMPLE")
    tab = open_tab("/sites/SAMPLE/editions/3?show=changes&since=1")
    tab.click(css(".cause .layer-link", text: "108 Dolphin mosaic"))
    expect tab.texts(css(".was")) == ["In edition 1: AD 120"]
  })
}

test "no link within an edition changes what it's compared with, unless it says so" {
  play(() => {
    _ = publish_now(with_sample(), "SAMPLE")
    tab = open_tab("/sites/SAMPLE/editions/3?since=1{each("", "&layer=110")}")
    for section in ["Changes", "Conclusions", "Layers", "Finds", "Sequence"] {
      tab.click(section)
      expect tab.address().contains("since=1") and tab.count(css("a.layer-link")) > 0
      expect tab.texts(css("main a:not([href*='since=1']):not(.compared-with a)")).is_empty()
    }
  })
}

test "conclusions that are overturned come first, with the evidence against them" {
  play(() => {
    _ = with_sample()
    tab = open_tab("/sites/SAMPLE/editions/2")
    tab.click("Conclusions")
    expect tab.texts(css(".conclusion .eyebrow"))
      == ["Overturned", "Stands", "Stands", "Stands", "Stands"]
    expect tab.texts(css(".why"))[..2] == [
      "It needs 108 Dolphin mosaic by AD 138, but that layer is no earlier than AD 271:",
      "It needs 117 Burnt debris by AD 61, and that layer could be as early as AD 41.",
    ]
    expect tab.texts(css(".chain b")) == ["108", "109"]
  })
}

test "the layers sort by date with BC first, and all of them download" {
  play(() => {
    _ = with_sample()
    tab = open_tab("/sites/SAMPLE/editions/2?show=layers")
    tab.click("No earlier than")
    expect tab.texts(css("tbody b"))[..4] == ["120", "117", "118", "113"]
    expect tab.texts(css("tbody tr:nth-child(2) td"))
      == ["117 Burnt debris", "Deposit", "AD 41", "Find 11, As of Claudius, in layer 118", ""]

    tab.click("Download")
    [file] = tab.downloads() else panic("one file is downloaded")
    expect file.name == "SAMPLE-edition-2.csv" and file.text().lines().size == 21
    expect file.text().contains(
      `108,Dolphin mosaic,Floor or surface,AD 271,"Find 15, Radiate of Tetricus, in layer 109"`
    )
  })
}

test "each find shows how many layers it dates, and each edition is listed" {
  play(() => {
    _ = with_sample()
    tab = open_tab("/sites/SAMPLE/editions/2?show=finds")
    expect tab.texts(css("tbody td:nth-child(6)")).join(" ") == "1 1 1 3 0 0 1 1 2 2 2 0 2 1 2"
    expect tab.texts(css("tbody td:first-child > b")).join(" ")
      == "1 2 3 4 5 6 7 8 9 10 11 12 13 14 15"
    expect tab.texts(css("tbody tr:has(.warning) td:first-child > b")) == ["12"]
    tab.click("Editions")
    expect tab.texts(css(".edition .muted")) == [
      "Mar 1, 2027 · City archaeologist · 20 layers, 15 finds",
      "Mar 1, 2027 · City archaeologist · 20 layers, 14 finds",
    ]
  })
}

test "a visitor tries a find in a layer, and sees what it would overturn" {
  play(() => {
    _ = with_sample()
    tab = open_tab("/sites/SAMPLE/editions/2?layer=118")
    tab.type("Suppose it held a find made in", "AD 100")
    expect tab.is_visible("This would move 4 dates and overturn 2 conclusions.")
    expect tab.texts(css(".impact-conclusion")) == [
      "Overturns The shop burned down in Boudica's revolt.",
      "Overturns The town house was built under the Flavian emperors.",
    ]
    expect tab.is_visible("No earlier than AD 41")

    tab.type("Suppose it held a find made in", "100 BC")
    expect tab.is_visible("This would move no dates.")
    tab.type("Suppose it held a find made in", "soon")
    expect tab.is_visible("Enter a year, such as AD 120 or 55 BC.")
      and tab.count(css(".impact")) == 0
  })
}
