// Nothing is cut off or covered, on a phone or a desktop.
import test_tabs { BrowserTab, css, open_tab }
import server/scenarios { TestClient, wait }
import ../../share/excavation
import ../../share/record { Layer, coin }
import ../finds
import ../helpers/excavations { mill_lane, mistyped_gravel, open_mill_lane }
import ../helpers/tabs { choose_layer }
import ../helpers/work { publish_now, record_layer }
import ../layers
import ../main { play }
import ../sites

with scenarios, test_tabs

// The top row of the matrix is 31, 11 and 1.
fn three_trenches() -> TestClient {
  ann = mistyped_gravel()
  record_layer(ann, 31, "Path")
  ann.send(Server.layers.correlate("MIL27", 31, 11))
  ann.send(Server.layers.correlate("MIL27", 11, 1))
  ann
}

fn open_record(excavator: TestClient, width: Int, query: Str = "") -> BrowserTab {
  tab = excavator.open_tab("/")
  tab.resize(width, 844)
  tab.visit("/sites/MIL27/record{query}")
  tab
}

test "the panel of a layer whose date rests on correlations fits the screen" {
  set_time_limit(2m)
  play(() => {
    width = each(390, 1400)
    tab = open_record(three_trenches(), width, query: "?layer=21")
    expect tab.has_text(css(".earliest .rests"), "AD 90") and tab.count(css(".rests")) == 2
    expect not tab.overflows_horizontally(css(".panel"))
    panel = tab.bounding_box(css(".panel"))
    expect panel.x + panel.width <= F64(width)
    for box in tab.bounding_boxes(css(".panel :is(button, .rests, .badge)")) {
      expect panel.x <= box.x and box.x + box.width <= panel.x + panel.width
    }

    for box in tab.bounding_boxes(css(".panel > header button, .earliest .rests")) {
      expect box.y >= 0.0 and box.y + box.height <= 844.0
    }
  })
}

test "the zoom buttons cover no box, whether the matrix is shown whole or zoomed in on" {
  set_time_limit(2m)
  play(() => {
    ann = three_trenches()
    is_wide = each(false, true)
    if is_wide {
      for number in 40..50 { record_layer(ann, number, "Pit") }
    }

    tab = open_record(ann, each(390, 1400))
    (frame, boxes) =
      (tab.bounding_box(css(".zoomable-frame")), tab.bounding_boxes(css(".layer .paper")))
    if not is_wide { expect boxes.count(box => box.y == boxes[0].y) == 3 }
    buttons = tab.bounding_boxes(css(".zoomable-buttons button"))
    expect buttons.size == 3 and boxes.any(box => box.overlaps(frame))
    for button in buttons {
      expect not button.overlaps(frame) and not boxes.any(box => box.overlaps(button))
    }

    tab.click("Zoom in")
    wait(1s)
    expect tab.bounding_box(css("#layer-1 .paper")).width > 1.9 * boxes[0].width
  })
}

// Layer 1 lies on columns that are numbered down from 100, 200 and so on, each with a find at its
// foot. Returns a visitor's phone, with the edition open.
fn columns_on_phone(columns: Int, depth: Int) -> BrowserTab {
  admin = open_mill_lane()
  record_layer(admin, 1, "Topsoil")
  for top in 100..=100 * columns by 100 {
    for number in top..top + depth {
      upper = if number == top { 1 } else { number - 1 }
      admin.send(Server.layers.add("MIL27", number, Layer { title: "Dump" }, above: [upper]))
    }

    admin.send(Server.finds.add("MIL27", coin(top + depth - 1, top)))
  }

  _ = publish_now(admin)
  tab = open_tab("/", browser: "visitor")
  tab.resize(390, 800)
  tab.visit("/sites/MIL27/editions/1")
  tab
}

// All of the layer's box is in the drawing's frame, below the page's header and above the panel.
fn expect_clear_of_panel(tab: BrowserTab, layer: Int) {
  wait(1s)
  expect tab.has_text(css(".panel.chosen .eyebrow"), "Layer {layer} ")
  box = tab.bounding_box(css("#layer-{layer} .paper"))
  (frame, panel) = (tab.bounding_box(css(".zoomable-frame")), tab.bounding_box(css(".panel")))
  header = tab.bounding_box(css(".shell > header"))
  expect box.x >= frame.x and box.x + box.width <= frame.x + frame.width
  expect box.y >= max(frame.y, max(0.0, header.y + header.height))
  expect box.y + box.height <= min(frame.y + frame.height, panel.y)
}

test "on a phone, a layer that's chosen in a wide matrix can be seen clear of its panel" {
  set_time_limit(2m)
  play(() => {
    tab = columns_on_phone(6, 12)
    choose_layer(tab, 305)
    expect_clear_of_panel(tab, 305)
    tab.click(css(".chain .layer-link", text: "311 Dump"))
    expect_clear_of_panel(tab, 311)
  })
}

test "whatever the matrix's shape and zoom, a box in any corner is brought clear of the panel" {
  set_time_limit(3m)
  play(() => {
    (columns, depth) = each((1, 2), (5, 14), (6, 2), (6, 24), (20, 3))
    (tab, is_zoomed) = (columns_on_phone(columns, depth), each(false, true))
    (first, last) = (100, 100 * columns)
    for (width, height) in [(390, 800), (800, 1000)] {
      tab.resize(width, height)
      tab.visit("/sites/MIL27/editions/1?layer={first + depth - 1}")
      expect_clear_of_panel(tab, first + depth - 1)
      tab.click("Close layer {first + depth - 1}")
      tab.press_in(css("#layer-1"), "enter")
      expect_clear_of_panel(tab, 1)
      if is_zoomed { tab.click("Zoom in") }
      for layer in [last + depth - 1, last] {
        if layer == last { tab.back() }
        tab.click(css(".chain .layer-link", text: "{layer} Dump"))
        expect_clear_of_panel(tab, layer)
      }
    }
  })
}

test "pressing a box of a narrow matrix that's zoomed in on keeps the zoom, and clears the panel" {
  set_time_limit(2m)
  play(() => {
    tab = columns_on_phone(5, 14)
    tab.click("Zoom in")
    wait(1s)
    width = tab.bounding_box(css("#layer-307 .paper")).width
    choose_layer(tab, 307)
    expect_clear_of_panel(tab, 307)
    expect (tab.bounding_box(css("#layer-307 .paper")).width - width).abs() < 1.0
  })
}

// Opens Mill Lane with 120 more layers beneath it, in columns.
fn large_site(columns: Int) -> TestClient {
  ann = mill_lane()
  for number in 4..124 {
    upper = max(3, number - columns)
    ann.send(Server.layers.add("MIL27", number, Layer { title: "Pit fill" }, above: [upper]))
  }

  ann
}

test "a large matrix opens at its top, or at a linked layer, big enough to read" {
  play(() => {
    tab = large_site(each(6, 30)).open_tab("/")
    tab.resize(1200, 800)
    for (query, target) in [("", "#layer-1"), ("?layer=123", "#layer-123")] {
      tab.visit("/sites/MIL27/record{query}")
      wait(1s)
      (box, stage) = (tab.bounding_box(css(target)), tab.bounding_box(css(".zoomable")))
      expect box.width > 100.0 and box.overlaps(stage)
      expect (box.x + box.width / 2.0 - stage.x - stage.width / 2.0).abs() < 10.0
    }
  })
}
