// Every change to a working record goes through `save`.
import calls { CallError }
import server/backend { Tx, User }
import server/private_rows { Private }
import ../share/record { Record }
import ../share/wording
import ./access
import ./account
import ./state { JournalEntry, State, WorkingRecord }

// Saves a record that was read in this same transaction, with `text` for its journal. So it's
// judged as it stands after everyone else's saves, whatever the excavator's screen shows.
pub fn save(edit db: State, edit tx: Tx, user: User, code: Str, working: WorkingRecord, text: Str) {
  proved require working.follows(db.working_of(code))
  claim if (old db).has_no_loop() { db.has_no_loop() }
  claim if (old db).has_sound_records() { db.has_sound_records() }
  claim if (old db).has_counted_all() { db.has_counted_all() and db.revives_no_number(old db) }
  claim if succeeds { db.working_of(code) == working } else { identical(db, old db) }
  claim identical(db, old db) or identical(db.working_of(code), working)

  // These let the proofs of State's rules skip the code below, which they'd seldom get through.
  claim identical(db, State { ..old db, records: db.records, journal: db.journal })
  claim db.only_adds_to_journal(old db, tx.user_id) and tx.user_id == (old tx).user_id
  claim db.records.differs_only_at((old db).records, code)
  claim identical(db.records, (old db).records) or db.record_of(code).is_whole()
  claim db.record_of(code).sequence.closes_no_loop((old db).record_of(code).sequence)

  saved = access.working_record(db, user, code)
  check_sound(working.record, saved.record)
  prove if (old db).has_no_loop() { working.record.sequence.has_no_loop() }
  if saved == working { return }
  db.records.put(code, Private(code, working))
  author_name = account.name_of(db, tx.user_id)
  entry = JournalEntry { author_id: tx.user_id, author_name, at: tx.now, text }
  db.journal.insert((code, tx.new_id()), Private(code, entry))
  prove every other: Text {
    identical(
      db.record_of(other),
      if other == code { working.record } else { (old db).record_of(other) },
    )
  }

  proof state.following_keeps_count(old db, db, code)
}

// Only looks for loops through the relations and correlations that `earlier` lacks.
pub fn check_sound(record: Record, earlier: Record) {
  claim succeeds == (record.is_whole() and record.sequence.closes_no_loop(earlier.sequence))
  claim if earlier.sequence.has_no_loop() { succeeds == record.is_sound() }

  if record.missing_layer() is some(number) { fail no_such_layer(number) }
  if record.sequence.new_loop(earlier.sequence) is some(chain) {
    fail calls.invalid(wording.loop_refusal(chain, record.sequence))
  }
}

pub fn no_such_layer(number: Int) -> CallError {
  calls.invalid("There's no layer {number} in the record.")
}
