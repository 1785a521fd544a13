// Reading and changing Mill Lane's working record, as the page would.
import calls { ExportCall, Seen }
import server/scenarios { TestClient }
import ../../share/departures { Known }
import ../../share/record { Conclusion, Find, Layer, Record }
import ../conclusions { NumberedConclusion }
import ../editions
import ../finds { NumberedFind }
import ../journal
import ../layers { NumberedLayer }
import ../records
import ../review { Review }
import ./excavations { gravel }

pub fn saved_record(excavator: TestClient) -> Record {
  excavator.send(Server.records.workbench("MIL27")).record
}

// What a form that's opened now knows of the layers' numbers.
pub fn known_now(excavator: TestClient) -> Known {
  Known { opened: excavator.send(Server.records.workbench("MIL27")).departures.size }
}

// Newest first.
pub fn journal_of(excavator: TestClient) -> List<Text> {
  excavator.send(Server.journal.page("MIL27", none)).entries.map(entry => entry.text)
}

// The call that publishes an excavation as this person sees it now.
pub fn publishing(reviewer: TestClient, code: Str = "MIL27") -> ExportCall<Int> {
  version = reviewer.send(Server.records.workbench(code)).version
  Server.editions.publish(code, Seen.of(Review.of(version)), "What we have so far.")
}

pub fn publish_now(archaeologist: TestClient, code: Str = "MIL27") -> Int {
  archaeologist.send(publishing(archaeologist, code))
}

// These three are what a form sends to show what its author saw.
pub fn seen_layer(number: Int, layer: Layer) -> Seen<NumberedLayer> {
  Seen.of(NumberedLayer { number, layer })
}

pub fn seen_find(number: Int, find: Find) -> Seen<NumberedFind> {
  Seen.of(NumberedFind { number, find })
}

pub fn seen_conclusion(number: Int, conclusion: Conclusion) -> Seen<NumberedConclusion> {
  Seen.of(NumberedConclusion { number, conclusion })
}

// The call that corrects a number, from a form that was opened on this layer.
pub fn correcting(
  from: Int,
  to: Int,
  layer: Layer = gravel(),
  known: Known = Known {},
) -> ExportCall<()> {
  Server.layers.correct_number("MIL27", seen_layer(from, layer), to, known: known)
}

// The rest save as a form that's just been opened would.
pub fn record_layer(excavator: TestClient, number: Int, title: Str) {
  excavator.send(Server.layers.add("MIL27", number, Layer { title }))
}

pub fn correct(excavator: TestClient, from: Int, to: Int) {
  layer = saved_record(excavator).layers[from]
  excavator.send(correcting(from, to, layer: layer, known: known_now(excavator)))
}

pub fn remove_layer(excavator: TestClient, number: Int) {
  seen = seen_layer(number, saved_record(excavator).layers[number])
  excavator.send(Server.layers.remove("MIL27", seen, known: known_now(excavator)))
}

pub fn remove_find(excavator: TestClient, number: Int) {
  seen = seen_find(number, saved_record(excavator).finds[number])
  excavator.send(Server.finds.remove("MIL27", seen, known: known_now(excavator)))
}

pub fn withdraw_conclusion(excavator: TestClient, number: Int) {
  seen = seen_conclusion(number, saved_record(excavator).conclusions[number])
  excavator.send(Server.conclusions.withdraw("MIL27", seen, known: known_now(excavator)))
}
