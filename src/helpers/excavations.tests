// The excavations that scenes start from.
import server/scenarios { TestClient }
import ../../share/excavation { Site }
import ../../share/record { Conclusion, Layer, coin, laid_by }
import ../conclusions
import ../finds
import ../layers
import ../sample
import ../sites
import ./users { invited, signed_in }
import ./work { publish_now, record_layer }

// Opens Mill Lane with nothing in it. Returns the city archaeologist.
pub fn open_mill_lane(summary: Str = "") -> TestClient {
  admin = signed_in("admin")
  admin.send(Server.sites.open("MIL27", Site { name: "Mill Lane", summary }))
  admin
}

// Opens Mill Lane, where a floor (1) lies on gravel (2), which lies on clay (3). Returns Ann, an
// excavator.
pub fn mill_lane() -> TestClient {
  _ = open_mill_lane()
  ann = invited("ann", :excavator).0
  record_layer(ann, 1, "Floor")
  ann.send(Server.layers.add("MIL27", 2, Layer { title: "Gravel" }, above: [1]))
  ann.send(Server.layers.add("MIL27", 3, Layer { title: "Clay" }, above: [2]))
  ann
}

// Gives Mill Lane a second trench, where 11 lies on 12, and 12 on 13. Find 1, of AD 50, is in 3,
// and find 2, of AD 120, in 13. A conclusion needs 1 by AD 68. That's edition 1. Returns Ann.
pub fn two_trenches() -> TestClient {
  ann = mill_lane()
  record_layer(ann, 11, "Yard")
  ann.send(Server.layers.add("MIL27", 12, Layer { title: "Road", kind: :surface }, above: [11]))
  ann.send(Server.layers.add("MIL27", 13, Layer { title: "Silt" }, above: [12]))
  for find in [coin(3, 50), coin(13, 120)] { ann.send(Server.finds.add("MIL27", find)) }
  ann.send(Server.conclusions.add("MIL27", laid_by(1, 68)))
  _ = publish_now(signed_in("admin"))
  ann
}

// Publishes Mill Lane with a floor (1) on gravel (2), which holds a coin of AD 50. A conclusion
// needs the floor by AD 96. Returns Ann.
pub fn flavian_floor() -> TestClient {
  admin = open_mill_lane()
  ann = invited("ann", :excavator).0
  record_layer(ann, 1, "Floor")
  ann.send(Server.layers.add("MIL27", 2, Layer { title: "Gravel" }, above: [1]))
  ann.send(Server.finds.add("MIL27", coin(2, 50)))
  flavian = Conclusion { ..laid_by(1, 96), statement: "The floor is Flavian" }
  ann.send(Server.conclusions.add("MIL27", flavian))
  _ = publish_now(admin)
  ann
}

// Opens Mill Lane with no edition, and with 21 typed for 2. Layer 1 lies on 21, and 21 on 3. Layer
// 11 lies on 12, and 12 on 13. Layer 21 is the same as 12. Returns Ann.
pub fn mistyped_gravel() -> TestClient {
  _ = open_mill_lane()
  ann = invited("ann", :excavator).0
  record_layer(ann, 1, "Floor")
  ann.send(Server.layers.add("MIL27", 21, gravel(), above: [1]))
  ann.send(Server.layers.add("MIL27", 3, Layer { title: "Clay" }, above: [21]))
  record_layer(ann, 11, "Yard")
  ann.send(Server.layers.add("MIL27", 12, Layer { title: "Road" }, above: [11]))
  ann.send(Server.layers.add("MIL27", 13, Layer { title: "Silt" }, above: [12]))
  ann.send(Server.layers.correlate("MIL27", 21, 12))
  for find in [coin(3, 50), coin(13, 120), coin(21, 90), coin(21, 300, is_intrusive: true)] {
    ann.send(Server.finds.add("MIL27", find))
  }

  flavian = Conclusion { ..laid_by(21, 96), statement: "Layer 21 is Flavian" }
  ann.send(Server.conclusions.add("MIL27", flavian))
  ann
}

// Opens Mill Lane with no edition. A floor (1) lies on gravel (21), and a drain (20) and clay (3)
// stand alone. Returns Ann.
pub fn loose_layers() -> TestClient {
  _ = open_mill_lane()
  ann = invited("ann", :excavator).0
  record_layer(ann, 1, "Floor")
  ann.send(Server.layers.add("MIL27", 21, gravel(), above: [1]))
  record_layer(ann, 20, "Drain")
  record_layer(ann, 3, "Clay")
  ann
}

pub fn gravel() -> Layer {
  Layer { title: "Gravel", kind: :surface, description: "21 is rammed." }
}

// Loads the sample, and returns the city archaeologist.
pub fn with_sample() -> TestClient {
  admin = signed_in("admin")
  _ = admin.send(Server.sample.load())
  admin
}
