// Layers are recorded as one deposit, mostly in `two_trenches`. Each answer was worked out by hand.
import calls { Edit }
import test_tabs { BrowserTab, css, open_tab }
import server/scenarios { TestClient, kill, start }
import ../../share/excavation
import ../../share/record { Find, Layer, coin, laid_by }
import ../citations
import ../conclusions
import ../finds
import ../helpers/excavations { open_mill_lane, two_trenches }
import ../helpers/tabs { choose_layer, drawn_dates, enter_layer }
import ../helpers/users { joined, signed_in }
import ../helpers/work { publish_now, record_layer, saved_record, seen_layer }
import ../layers
import ../main { play }
import ../sites

with scenarios, test_tabs

fn visit_edition(rest: Str) -> BrowserTab {
  open_tab("/sites/MIL27/editions/{rest}", browser: "visitor")
}

// Each reason, and then the layers that moved for it, with their old and new dates.
fn reasons(tab: BrowserTab) -> List<Text> { tab.texts(css(".cause :is(h3, b, del, ins)")) }

const would_stand = "Its overturning rests on correlations. Without them, it would stand."

test "an excavator sees what a correlation would move and overturn, and then records it" {
  play(() => {
    tab = two_trenches().open_tab("/sites/MIL27/record?layer=2")
    tab.click("Add a layer that 2 is the same as")
    enter_layer(tab, "Other layer", 12)
    expect tab.is_visible("This would move 2 dates and overturn 1 conclusion.")
    expect tab.texts(css(".impact-conclusion")) == ["Overturns Layer 1 is early"]
    expect tab.texts(css(".impact li > span:first-child")) == ["1 Floor", "2 Gravel"]
    expect tab.texts(css(".impact :is(del, ins)")) == ["AD 50", "AD 120", "AD 50", "AD 120"]

    tab.click("Save correlation")
    expect drawn_dates(tab) == "▲ AD 120, ▲ AD 120, AD 50, AD 120, AD 120, AD 120"
    expect tab.texts(css(".same a")) == ["12 Road"] and not tab.is_visible("Also in its deposit")
    choose_layer(tab, 1)
    expect tab.texts(css(".chain li")) == [
      "1 Floor",
      "lies on 2 Gravel",
      "is the same as 12 Road",
      "lies on 13 Silt",
      "holds find 2, Coin, made in AD 120 or later",
    ]

    visitor = visit_edition("1?layer=2")
    expect drawn_dates(visitor) == "AD 50, AD 50, AD 50, AD 120, AD 120, AD 120"
    expect visitor.count(css(".same")) == 0
  })
}

test "the team and then readers are told which dates and conclusions rest on a correlation" {
  set_time_limit(2m)
  play(() => {
    ann = two_trenches()
    ann.send(Server.layers.correlate("MIL27", 2, 12))
    expect visit_edition("1?layer=1").count(css(".rests")) == 0
    for address in ["record", "editions/2"] {
      if address != "record" { _ = publish_now(signed_in("admin")) }
      tab = if address == "record" { ann.open_tab("/") } else { visit_edition("2") }
      tab.visit("/sites/MIL27/{address}?layer=1")
      expect tab.texts(css(".rests"))
        == ["This date rests on correlations. Without them, it would be AD 50.", would_stand]
      for layer in [3, 12] {
        choose_layer(tab, layer)
        expect tab.count(css(".rests")) == 0
      }

      for section in ["conclusions", "changes"] {
        tab.visit("/sites/MIL27/{address}?show={section}")
        expect tab.texts(css(".overturned .rests")) == [would_stand]
      }
    }
  })
}

test "each wording of a revised conclusion says for itself whether it would stand" {
  play(() => {
    ann = two_trenches()
    ann.send(Server.layers.correlate("MIL27", 2, 12))
    year = each(40, 60, 200)
    _ = ann.send(Server.conclusions.update("MIL27", 1, Edit.of(laid_by(1, 68), laid_by(1, year))))
    tab = ann.open_tab("/sites/MIL27/record?show=changes")
    shown = tab.texts(css(".overturned :is(.why, .rests)"))
    expect shown.map(text => text == would_stand) == match year {
      40 => [false, false, true]  // Only the earlier would stand.
      60 => [false, true, false, true]
      else => [false, true]  // The later stands, so only the earlier is shown.
    }
  })
}

test "withdrawing a correlation first shows the dates and conclusions that rest on it" {
  play(() => {
    ann = two_trenches()
    before = saved_record(ann)
    ann.send(Server.layers.correlate("MIL27", 2, 12))
    tab = ann.open_tab("/sites/MIL27/record?layer=12")
    tab.click("Withdraw the correlation with 2")
    expect tab.is_visible("The record will no longer say that 12 Road is the same as 2 Gravel.")
    expect tab.texts(css(".impact :is(del, ins)")) == ["AD 120", "AD 50", "AD 120", "AD 50"]
    expect tab.texts(css(".impact-conclusion")) == ["Restores Layer 1 is early"]
    tab.click("Withdraw")
    expect saved_record(ann) == before and tab.count(css(".same a")) == 0
  })
}

test "the form warns of a deposit that would lie above itself as it's typed" {
  play(() => {
    ann = two_trenches()
    ann.send(Server.layers.correlate("MIL27", 2, 12))
    tab = ann.open_tab("/sites/MIL27/record?layer=3")
    tab.click("Add a layer that 3 is the same as")
    enter_layer(tab, "Other layer", 3)
    expect tab.texts(css(".loop")) == ["A layer can't be correlated with itself."]
    enter_layer(tab, "Other layer", 11)
    expect tab.texts(css(".loop")) == [
      "That would put layer 11 above itself: 11 lies on 12, which is the same as 2, which lies on 3, which is the same as 11.",
    ]
  })
}

// The layers of each row of the matrix, from the top down and from left to right.
fn drawn_rows(tab: BrowserTab) -> List<List<Int>> {
  places = [1, 2, 3, 11, 12, 13].map(layer => {
    box = tab.bounding_box(css("#layer-{layer} .paper"))
    (box.y.to_int() else never, box.x.to_int() else never, layer)
  })

  var rows = Map<Int, List<Int>>()
  for (y, _, layer) in places.sorted() { rows.get_or_insert(y, []).push(layer) }
  rows.values()
}

test "the matrix draws a deposit in one row, with an equals sign and every line" {
  play(() => {
    ann = two_trenches()
    ann.send(Server.layers.correlate("MIL27", 2, 12))
    tab = ann.open_tab("/sites/MIL27/record")
    expect drawn_rows(tab) == [[1, 11], [2, 12], [3, 13]] and tab.count(css(".relation")) == 4
    expect tab.texts(css(".equals")) == ["="]
    expect tab.attribute(css(".equals"), "aria-label") == "2 is the same as 12"

    for layer in [1, 3] {
      ann.send(Server.layers.correlate("MIL27", layer, layer + 10))
    }

    tab.reload()
    expect drawn_rows(tab) == [[1, 11], [2, 12], [3, 13]]
    expect tab.count(css(".relation")) == 4 and tab.count(css(".equals")) == 3
    choose_layer(tab, 1)
    expect tab.count(css(".relation.in-chain")) == 2
    expect tab.attribute(css(".equals.in-chain"), "aria-label") == "3 is the same as 13"
  })
}

test "one edition adds just a correlation, and the next withdraws it" {
  play(() => {
    (ann, admin, bo) = (two_trenches(), signed_in("admin"), joined("bo"))
    bo.send(Server.citations.cite("MIL27", 1))
    ann.send(Server.layers.correlate("MIL27", 2, 12))
    expect publish_now(admin) == 2
    home = bo.open_tab("/")
    expect home.texts(css(".change-badges .badge"))
      == ["2 dates changed", "1 conclusion overturned"]
    expect home.texts(css(".citation a"))
      == ["Since then: 2 dates changed, 1 conclusion overturned."]
    tab = visit_edition("2?show=changes")
    expect reasons(tab) == [
      "Find 2, Coin, now counts because layer 2 was recorded as the same as 12.",
      "1",
      "AD 50",
      "AD 120",
      "2",
      "AD 50",
      "AD 120",
    ]
    expect tab.texts(css(".amendments li")) == ["Recorded that layer 2 is the same as 12"]

    ann.send(Server.layers.uncorrelate("MIL27", 2, 12))
    expect publish_now(admin) == 3
    tab.visit("/sites/MIL27/editions/3?show=changes")
    expect reasons(tab) == [
      "Find 2, Coin, stopped counting because layer 2 is no longer recorded as the same as 12.",
      "1",
      "AD 120",
      "AD 50",
      "2",
      "AD 120",
      "AD 50",
    ]
    expect tab.texts(css(".reversal .eyebrow")) == ["Stands again"]
    tab.click("Edition 1")
    expect tab.texts(css(".stats dd")) == ["0", "0", "0", "0"]
      and tab.count(css(".amendments")) == 0

    kill()
    start([])
    expect visit_edition("2?layer=2").texts(css(".same a")) == ["12 Road"]
  })
}

// Publishes edition 2, in which 2 is the same as 12, and one find is edited.
fn correlate_and_edit(number: Int, change: Edit<Find>) {
  ann = two_trenches()
  ann.send(Server.layers.correlate("MIL27", 2, 12))
  _ = ann.send(Server.finds.update("MIL27", number, change))
  _ = publish_now(signed_in("admin"))
}

test "a correlation is only a reason for the layers that a redated find reached through it" {
  play(() => {
    correlate_and_edit(1, Edit.of(coin(3, 50), coin(3, 150)))
    tab = visit_edition("2?show=changes")
    expect reasons(tab) == [
      "Find 1, Coin, was redated from AD 50 to AD 150.",
      "1",
      "AD 50",
      "AD 150",
      "2",
      "AD 50",
      "AD 150",
      "3",
      "AD 50",
      "AD 150",
      "Find 1, Coin, was redated from AD 50 to AD 150 and now counts because layer 12 was recorded as the same as 2.",
      "11",
      "AD 120",
      "AD 150",
      "12",
      "AD 120",
      "AD 150",
    ]
    expect tab.texts(css(".overturned h3")) == ["Layer 1 is early"]
      and tab.count(css(".rests")) == 0
    tab.click("Conclusions")
    expect tab.count(css(".overturned")) == 1 and tab.count(css(".rests")) == 0
  })
}

test "a correlation isn't blamed for a fall that it stopped, and carries a supposed find" {
  play(() => {
    correlate_and_edit(2, Edit.of(coin(13, 120), coin(13, 120, is_intrusive: true)))
    tab = visit_edition("2?show=changes")
    expect reasons(tab) == [
      "Find 2, Coin, was marked as intrusive.",
      "11",
      "AD 120",
      "AD 50",
      "12",
      "AD 120",
      "AD 50",
      "13",
      "AD 120",
      "No date",
    ]

    for layer in [11, 12] {
      tab.visit("/sites/MIL27/editions/2?layer={layer}")
      expect tab.texts(css(".rests"))
        == ["This date rests on correlations. Without them, the layer would have no date."]
    }

    tab.visit("/sites/MIL27/editions/2?layer=3")
    tab.type("Suppose it held a find made in", "AD 300")
    expect tab.texts(css(".impact li > span:first-child"))
      == ["1 Floor", "2 Gravel", "3 Clay", "11 Yard", "12 Road"]
  })
}

// Publishes just 21, 22 and 23, each the same as the next, with a find of AD 200 in 23.
fn floor_in_three_parts() -> TestClient {
  admin = open_mill_lane()
  for number in 21..=23 { record_layer(admin, number, "Floor") }

  admin.send(Server.finds.add("MIL27", coin(23, 200)))
  for number in 21..=22 {
    admin.send(Server.layers.correlate("MIL27", number, number + 1))
  }

  _ = publish_now(admin)
  admin
}

test "layers that are joined through another are one deposit" {
  play(() => {
    admin = floor_in_three_parts()
    tab = visit_edition("1?layer=21")
    expect drawn_dates(tab) == "AD 200, AD 200, AD 200"
    expect tab.texts(css(".chain b")) == ["21", "22", "23"]
    expect tab.texts(css(".same b")) == ["22"]
      and tab.texts(css(".same-through-others b")) == ["23"]
    expect tab.count(css(".same button")) == 0
    tab.click("Layers")
    expect tab.texts(css("tbody td:last-child")) == ["22 and 23", "21 and 23", "21 and 22"]

    floor = seen_layer(21, Layer { title: "Floor" })
    expect admin.send(Server.layers.remove("MIL27", floor)) fails e and e.kind is :invalid
    expect admin.send(Server.layers.relate("MIL27", 21, 23)) fails e
      and e.message.ends_with("21 lies on 23, which is the same as 22, which is the same as 21.")
  })
}

test "a correlation that others imply is recorded, and a withdrawal removes only the one chosen" {
  play(() => {
    admin = floor_in_three_parts()
    admin.send(Server.layers.correlate("MIL27", 21, 23))
    form = admin.open_tab("/sites/MIL27/record?layer=22")
    form.click("Withdraw the correlation with 23")
    expect form.has_text(css("dialog"), "Other correlations will still make them one deposit.")
    form.click("Withdraw")
    _ = publish_now(admin)
    tab = visit_edition("2?show=changes")
    expect tab.is_visible("No layer's date has moved.")
    expect tab.texts(css(".amendments li"))
      == ["Recorded that layer 21 is the same as 23", "Withdrew that layer 22 is the same as 23"]

    admin.send(Server.layers.uncorrelate("MIL27", 21, 23))
    _ = publish_now(admin)
    tab.visit("/sites/MIL27/editions/3?layer=22")
    expect drawn_dates(tab) == "▼ No date, ▼ No date, AD 200"
      and tab.texts(css(".same b")) == ["21"]
    expect tab.texts(css(".lost-finds li")) == [
      "Find 1, Coin, stopped counting because layer 21 is no longer recorded as the same as 23.",
    ]
  })
}

test "the table of layers and its download end with the other numbers of each deposit" {
  play(() => {
    ann = two_trenches()
    ann.send(Server.layers.correlate("MIL27", 2, 12))
    tab = ann.open_tab("/sites/MIL27/record?show=layers")
    expect tab.texts(css("th:last-child")) == ["Same as"]
    expect tab.texts(css("tbody td:last-child")) == ["", "12", "", "", "2", ""]

    for layer in [20, 9] {
      record_layer(ann, layer, "Path")
      ann.send(Server.layers.correlate("MIL27", 12, layer))
    }

    tab.reload()
    tab.click("Download")
    [file] = tab.downloads() else panic("one file is downloaded")
    lines = file.text().lines()
    expect lines[0].ends_with(",Evidence,Same as") and lines[1].ends_with(`in layer 13",`)
    expect lines[2] == `2,Gravel,Deposit,AD 120,"Find 2, Coin, in layer 13","9, 12 and 20"`
    expect lines[4].ends_with(`,"2, 12 and 20"`) and lines[6].ends_with(`,"2, 9 and 20"`)
  })
}
