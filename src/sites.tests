import test_tabs { css, open_tab }
import server/scenarios
import ./helpers/excavations { open_mill_lane }
import ./helpers/users { invited, joined, signed_in }
import ./main { play }

test "a city archaeologist opens an excavation, which only the team can see"
    with scenarios, test_tabs {
  play(() => {
    tab = signed_in("admin").open_tab("/")
    tab.click("New excavation")
    tab.type("Name", "Mill Lane")
    tab.type("Site code", "mill lane")
    tab.click("Open excavation")
    expect tab.is_visible("Use 2 to 12 capital letters and digits, such as CHP27.")
    tab.type("Site code", "MIL27")
    tab.click("Open excavation")
    expect tab.is_visible("No layers yet. Begin with the one at the top, and work down as you dig.")

    excavator = invited("ann", :excavator).0.open_tab("/")
    expect excavator.texts(css(".site-card h2")) == ["Mill Lane"]
    expect not excavator.is_visible("New excavation")
    expect joined("bo").open_tab("/").is_visible("Nothing has been published yet.")
    expect open_tab("/", browser: "visitor").is_visible("Nothing has been published yet.")
  })
}

test "two excavations can't share a code" with scenarios {
  play(() => {
    admin = open_mill_lane()
    expect admin.send(Server.sites.open("MIL27", Site { name: "Milk Street" })) fails e
      and e.message == "Another excavation already has that code."
  })
}
