// A layer's number can be freed and given to another. This keeps the two from being confused.
import calls
import server/backend { User }
import ../share/departures { Known }
import ../share/record { Record }
import ../share/sequence { LayerNumber }
import ../share/wording
import ./access
import ./state { State, WorkingRecord }

// Editions are compared by number, so a new layer that took a removed one's would be taken for it.
pub fn next_layer(db: State, user: User, code: Str) -> Int {
  claim if succeeds {
    every layer, _ in db.record_of(code).layers { layer < result }
  }

  claim if succeeds and db.has_no_gap() {
    every number: Int {
      if db.editions.row((code, number)) is some(edition) {
        every layer, _ in edition.record.layers { layer < result }
      }
    }
  }

  var highest = highest_layer(access.working_record(db, user, code).record)
  for number in 1..=db.latest_edition(code) {
    invariant every layer, _ in db.record_of(code).layers { layer <= highest }
    invariant every earlier in 1..number {
      if db.editions.row((code, earlier)) is some(edition) {
        every layer, _ in edition.record.layers { layer <= highest }
      }
    }

    highest = max(highest, highest_layer(access.edition(db, code, number).record))
  }

  highest + 1
}

fn highest_layer(record: Record) -> Int {
  claim every layer, _ in record.layers { layer <= result }

  record.layers.keys().max() else 0
}

// Refuses a save if a number that it names has passed to another layer since its form was opened.
// A number that no layer has is left for the save itself to refuse.
pub fn check_same_layers(working: WorkingRecord, named: [LayerNumber], known: Known) {
  var reasons = List<Text>()
  for number in Set.of(named) {
    layer = working.record.layers.get(number) else continue
    fate = known.fate_of(number, working.departures)
    if wording.number_refusal(number, layer, fate) is some(reason) { reasons.push(reason) }
  }

  if not reasons.is_empty() {
    fail calls.invalid(reasons.join(" ")).with_code(departures.passed_code)
  }
}
