// Reading and changing Mill Lane's working record, as the page would.
import calls { ExportCall, Seen }
import server/scenarios { TestClient }
import ../../share/departures { Known }
import ../../share/record { Layer, Record }
import ../editions
import ../journal
import ../layers { NumberedLayer }
import ../records
import ../review { Review }
import ./excavations { gravel }

pub fn saved_record(excavator: TestClient) -> Record {
  excavator.send(Server.records.workbench("MIL27")).record
}

// What a form that's opened now knows of the layers' numbers.
pub fn known_now(excavator: TestClient) -> Known {
  Known { opened: excavator.send(Server.records.workbench("MIL27")).departures.size }
}

// Newest first.
pub fn journal_of(excavator: TestClient) -> List<Text> {
  excavator.send(Server.journal.page("MIL27", none)).entries.map(entry => entry.text)
}

// The call that publishes an excavation as this person sees it now.
pub fn publishing(reviewer: TestClient, code: Str = "MIL27") -> ExportCall<Int> {
  version = reviewer.send(Server.records.workbench(code)).version
  Server.editions.publish(code, Seen.of(Review.of(version)), "What we have so far.")
}

pub fn publish_now(archaeologist: TestClient, code: Str = "MIL27") -> Int {
  archaeologist.send(publishing(archaeologist, code))
}

pub fn correcting(
  from: Int,
  to: Int,
  layer: Layer = gravel(),
  known: Known = Known {},
) -> ExportCall<()> {
  Server.layers.correct_number(
    "MIL27",
    Seen.of(NumberedLayer { number: from, layer }),
    to,
    known: known,
  )
}
