// The set-up that other scenes share.
import server/scenarios { TestClient }
import ../share/record { Layer }
import ./account { signed_in }
import ./layers
import ./people { invited }
import ./sites

// Opens Mill Lane, where a floor (1) lies on gravel (2), which lies on clay (3). Returns Ann, an
// excavator.
pub fn mill_lane() -> TestClient {
  signed_in("admin").send(Server.sites.open("MIL27", Site { name: "Mill Lane" }))
  ann = invited("ann", :excavator).0
  ann.send(Server.layers.add("MIL27", 1, Layer { title: "Floor" }))
  ann.send(Server.layers.add("MIL27", 2, Layer { title: "Gravel" }, above: [1]))
  ann.send(Server.layers.add("MIL27", 3, Layer { title: "Clay" }, above: [2]))
  ann
}

pub fn saved_record(excavator: TestClient) -> Record {
  excavator.send(Server.records.workbench("MIL27")).record
}
