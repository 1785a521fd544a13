// The team's working records. Every change to one goes through `save`.
import calls { CallError }
import server/backend { Tx, User }
import server/private_rows { Private }
import ../share/departures { Departure, Known }
import ../share/excavation { Site }
import ../share/record { Record }
import ../share/sequence { LayerNumber }
import ../share/wording
import ./access
import ./account
import ./review { Version }
import ./state { JournalEntry, State, WorkingRecord }

// `published` and `published_site` are the latest edition's, and are empty and none if
// `latest_edition` is 0. `next_layer` is the number to offer for a new layer.
pub data Workbench {
  version: Version,
  record: Record,
  departures: List<Departure>,
  latest_edition: Int,
  published: Record,
  published_site: Site?,
  has_changes: Bool,
  next_layer: Int,
}

export query workbench(user: User, db: State, code: Text) -> Workbench {
  latest_edition = db.latest_edition(code)
  latest = db.editions.get((code, latest_edition))
  working = access.working_record(db, user, code)
  Workbench {
    version: review.version_of(db, user, code),
    record: working.record,
    departures: working.departures,
    latest_edition,
    published: latest?.record else Record {},
    published_site: latest?.site,
    has_changes: review.publishing_refusal(db, user, code) is none,
    next_layer: next_layer(db, user, code),
  }
}

// Editions are compared by number, so a new layer that took a removed one's would be taken for it.
fn next_layer(db: State, user: User, code: Str) -> Int {
  claim if succeeds {
    every layer, _ in db.record_of(code).layers { layer < result }
  }

  claim if succeeds and db.has_no_gap() {
    every number: Int {
      if db.editions.row((code, number)) is some(edition) {
        every layer, _ in edition.record.layers { layer < result }
      }
    }
  }

  var highest = highest_layer(access.working_record(db, user, code).record)
  for number in 1..=db.latest_edition(code) {
    invariant every layer, _ in db.record_of(code).layers { layer <= highest }
    invariant every earlier in 1..number {
      if db.editions.row((code, earlier)) is some(edition) {
        every layer, _ in edition.record.layers { layer <= highest }
      }
    }

    highest = max(highest, highest_layer(access.edition(db, code, number).record))
  }

  highest + 1
}

fn highest_layer(record: Record) -> Int {
  claim every layer, _ in record.layers { layer <= result }

  record.layers.keys().max() else 0
}

// Saves a record that was read in this same transaction, with `text` for its journal. So it's
// judged as it stands after everyone else's saves, whatever the excavator's screen shows.
pub fn save(edit db: State, edit tx: Tx, user: User, code: Str, working: WorkingRecord, text: Str) {
  proved require working.follows(db.working_of(code))
  claim if (old db).has_no_loop() { db.has_no_loop() }
  claim if (old db).has_sound_records() { db.has_sound_records() }
  claim if (old db).has_counted_all() { db.has_counted_all() and db.revives_no_number(old db) }
  claim if succeeds { db.working_of(code) == working } else { identical(db, old db) }
  claim identical(db, old db) or identical(db.working_of(code), working)

  // These let the proofs of State's rules skip the code below, which they'd seldom get through.
  claim identical(db, State { ..old db, records: db.records, journal: db.journal })
  claim db.only_adds_to_journal(old db, tx.user_id) and tx.user_id == (old tx).user_id
  claim db.records.differs_only_at((old db).records, code)
  claim identical(db.records, (old db).records) or db.record_of(code).is_whole()
  claim db.record_of(code).sequence.closes_no_loop((old db).record_of(code).sequence)

  saved = access.working_record(db, user, code)
  check_sound(working.record, saved.record)
  prove if (old db).has_no_loop() { working.record.sequence.has_no_loop() }
  if saved == working { return }
  db.records.put(code, Private(code, working))
  author_name = account.name_of(db, tx.user_id)
  entry = JournalEntry { author_id: tx.user_id, author_name, at: tx.now, text }
  db.journal.insert((code, tx.new_id()), Private(code, entry))
  prove every other: Text {
    identical(
      db.record_of(other),
      if other == code { working.record } else { (old db).record_of(other) },
    )
  }

  proof state.following_keeps_count(old db, db, code)
}

// Only looks for loops through the relations and correlations that `earlier` lacks.
pub fn check_sound(record: Record, earlier: Record) {
  claim succeeds == (record.is_whole() and record.sequence.closes_no_loop(earlier.sequence))
  claim if earlier.sequence.has_no_loop() { succeeds == record.is_sound() }

  if record.missing_layer() is some(number) { fail no_such_layer(number) }
  if record.sequence.new_loop(earlier.sequence) is some(chain) {
    fail calls.invalid(wording.loop_refusal(chain, record.sequence))
  }
}

// Refuses a save if a number that it names has passed to another layer since its form was opened.
// A number that no layer has is left for the save itself to refuse.
pub fn check_same_layers(working: WorkingRecord, named: [LayerNumber], known: Known) {
  var reasons = List<Text>()
  for number in Set.of(named) {
    layer = working.record.layers.get(number) else continue
    another = "Layer {number} is now another layer, “{layer.title}”. The one that had that number"
    reasons.push(match known.fate_of(number, working.departures) {
      :kept => continue
      :returned => "Layer {number} is now “{layer.title}” again, but another has had that number."
      :corrected(to) => "{another} has been corrected to {to}."
      :removed => "{another} has been removed."
    })
  }

  if not reasons.is_empty() {
    fail calls.invalid(reasons.join(" ")).with_code(departures.passed_code)
  }
}

pub fn no_such_layer(number: Int) -> CallError {
  calls.invalid("There's no layer {number} in the record.")
}
