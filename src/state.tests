// These tests break each rule on purpose. The mutations never do, so nothing else would notice if
// a rule were weakened or removed.
import ../share/record { coin, laid_by, record_of }

fn entry_by(author_id: Str) -> Private<JournalEntry> {
  Private("MIL27", JournalEntry { author_id, at: Moment.epoch(), text: "Dug" })
}

fn named(name: Str) -> Excavation { Excavation { site: Site { name }, opened: Moment.epoch() } }

fn edition_saying(note: Str) -> Edition {
  Edition {
    site: Site { name: "Mill Lane" },
    record: Record {},
    note,
    published: Moment.epoch(),
    publisher: "Cy",
    changed_dates: 0,
    overturned: 0,
  }
}

fn sample_state() -> State {
  var sample = State {}
  sample.sites.insert("MIL27", named("Mill Lane"))
  sample.journal.insert(("MIL27", "1"), entry_by("bo"))
  sample.editions.insert(("MIL27", 1), edition_saying("First"))
  sample
}

// Returns whether the rules let Ann, in this role, make this edit to the sample.
fn is_allowed(role: Role, make_edit: fn(edit State)) -> Bool {
  before = sample_state()
  var after = copy before, tx = saved_state.fake_tx("ann", Moment.epoch(), role.rank())
  make_edit(edit after)
  saved_state.run_rules(before, after, edit tx)
  tx.broken_rule is none
}

test "only a city archaeologist can set someone else's name" {
  expect is_allowed(:reader, db => db.names.put("ann", "Ann"))
  expect not is_allowed(:excavator, db => db.names.put("bo", "Bo"))
  expect is_allowed(:archaeologist, db => db.names.put("bo", "Bo"))
}

test "only a city archaeologist opens or renames an excavation, and none is removed" {
  code = each("MIL27", "NEW27")
  expect is_allowed(:archaeologist, db => db.sites.put(code, named("New Street")))
  expect not is_allowed(:excavator, db => db.sites.put(code, named("New Street")))
  expect not is_allowed(:archaeologist, db => db.sites.remove("MIL27"))
}

// Saves a record for Mill Lane with none of the mutations' checks, and a journal entry for it.
fn force(edit db: State, record: Record, author_id: Str = "ann") {
  db.records.put("MIL27", Private("MIL27", WorkingRecord { record }))
  db.journal.put(("MIL27", "2"), entry_by(author_id))
}

test "only the team changes a working record" {
  expect is_allowed(:excavator, db => force(edit db, record_of([(1, 2)], [])))
  expect not is_allowed(:reader, db => force(edit db, record_of([(1, 2)], [])))
}

test "every change to a record is in its journal" {
  expect not is_allowed(
    :excavator,
    db => db.records.put("MIL27", Private("MIL27", WorkingRecord {})),
  )
}

test "the journal is only added to, in one's own name" {
  expect not is_allowed(:archaeologist, db => force(edit db, Record {}, author_id: "bo"))
  expect not is_allowed(:archaeologist, db => db.journal.put(("MIL27", "1"), entry_by("ann")))
  expect not is_allowed(:archaeologist, db => db.journal.remove(("MIL27", "1")))
}

test "no layer lies above itself" {
  expect not is_allowed(:excavator, db => force(edit db, record_of([(1, 2), (2, 3), (3, 1)], [])))
  expect not is_allowed(:excavator, db => force(edit db, record_of([(1, 1)], [])))
}

test "whatever refers to a layer finds it in the record" {
  var record = record_of([(1, 2), (3, 4)], [coin(5, 100), coin(6, 100)], [laid_by(6, 100)])
  record.finds.swap_remove(2)
  expect is_allowed(:excavator, db => force(edit db, record))
  record.layers.swap_remove(each(1, 4, 5, 6))
  expect not is_allowed(:excavator, db => force(edit db, record))
}

test "a published edition never changes" {
  expect not is_allowed(
    :archaeologist,
    db => db.editions.put(("MIL27", 1), edition_saying("Corrected")),
  )
  expect not is_allowed(:archaeologist, db => db.editions.remove(("MIL27", 1)))
}

test "nobody changes what someone else cites" {
  expect is_allowed(:reader, db => db.citations.put(("ann", "MIL27"), 1))
  expect not is_allowed(:archaeologist, db => db.citations.put(("bo", "MIL27"), 1))
}

test "only a city archaeologist publishes" {
  expect is_allowed(:archaeologist, db => db.editions.put(("MIL27", 2), edition_saying("Second")))
  expect not is_allowed(:excavator, db => db.editions.put(("MIL27", 2), edition_saying("Second")))
}
