// These tests break each rule on purpose. The mutations never do, so nothing else would notice if
// a rule were weakened or removed. Each names the rule, so that another can't refuse in its place.
import ../share/record { coin, laid_by, record_of }

fn entry_by(author_id: Str, author_name: Text? = "Ann") -> Private<JournalEntry> {
  Private("MIL27", JournalEntry { author_id, author_name, at: Moment.epoch(), text: "Dug" })
}

fn named(name: Str) -> Excavation { Excavation(Site { name }, Moment.epoch()) }

fn edition_saying(note: Str) -> Edition {
  Edition {
    site: Site { name: "Mill Lane" },
    record: Record {},
    note,
    published: Moment.epoch(),
    publisher: "Cy",
    changed_dates: 0,
    overturned: 0,
  }
}

fn sample_state() -> State {
  var sample = State {}
  sample.names.insert("ann", "Ann")
  sample.sites.insert("MIL27", named("Mill Lane"))
  sample.journal.insert(("MIL27", "1"), entry_by("bo"))
  sample.editions.insert(("MIL27", 1), edition_saying("First"))
  sample
}

// Returns the first rule that Ann, in this role, breaks by making this edit to the sample.
fn broken_by(role: Role, make_edit: fn(edit State)) -> Text? {
  broken_from(sample_state(), role, make_edit)
}

fn broken_from(before: State, role: Role, make_edit: fn(edit State)) -> Text? {
  var after = copy before, tx = saved_state.fake_tx("ann", Moment.epoch(), role.rank())
  make_edit(edit after)
  saved_state.run_rules(before, after, edit tx)
  tx.broken_rule.map(name => "{name}")
}

test "an excavation that was saved before its name was private keeps its name and summary" {
  (site, opened) = (Site { name: "Mill Lane", summary: "A mill" }, Moment.epoch() + 1h)
  upgraded = Excavation.upgrade(ExcavationV1 { site, opened })
  expect site_in(upgraded) == site and upgraded.opened == opened
}

test "only a city archaeologist can set someone else's name" {
  expect broken_by(:reader, db => db.names.put("ann", "Annie")) is none
  expect broken_by(:excavator, db => db.names.put("bo", "Bo"))
    == "only a city archaeologist can set someone else's name"
  expect broken_by(:archaeologist, db => db.names.put("bo", "Bo")) is none
}

test "only a city archaeologist opens or renames an excavation, and none is removed" {
  rule = "only a city archaeologist opens or renames an excavation, and none is removed"
  code = each("MIL27", "NEW27")
  expect broken_by(:archaeologist, db => db.sites.put(code, named("New Street"))) is none
  expect broken_by(:excavator, db => db.sites.put(code, named("New Street"))) == rule
  expect broken_by(:archaeologist, db => db.sites.remove("MIL27")) == rule
}

// Saves a record for Mill Lane with none of the mutations' checks, and a journal entry for it.
fn force(edit db: State, record: Record, author_id: Str = "ann", counts: (Int, Int) = (9, 9)) {
  working = WorkingRecord { record, last_find: counts.0, last_conclusion: counts.1 }
  db.records.put("MIL27", Private("MIL27", working))
  db.journal.put(("MIL27", "2"), entry_by(author_id))
}

test "only the team changes a working record" {
  expect broken_by(:excavator, db => force(edit db, record_of([(1, 2)], []))) is none
  expect broken_by(:reader, db => force(edit db, record_of([(1, 2)], [])))
    == "only the team changes a working record"
}

test "every change to a record is in its journal" {
  expect broken_by(:excavator, db => db.records.put("MIL27", Private("MIL27", WorkingRecord {})))
    == "every change to a record is in its journal"
}

test "the journal is only added to, in one's own name" {
  rule = "the journal is only added to, in one's own name"
  expect broken_by(:archaeologist, db => force(edit db, Record {}, author_id: "bo")) == rule
  expect broken_by(:archaeologist, db => db.journal.put(("MIL27", "1"), entry_by("ann"))) == rule
  expect broken_by(:archaeologist, db => db.journal.remove(("MIL27", "1"))) == rule

  misnamed = entry_by("ann", author_name: each<Text?>(none, "Bo"))
  expect broken_by(:archaeologist, db => db.journal.put(("MIL27", "2"), misnamed)) == rule
}

test "no layer lies above itself" {
  looped = each(record_of([(1, 2), (2, 3), (3, 1)], []), record_of([(1, 1)], []))
  expect broken_by(:excavator, db => force(edit db, looped)) == "no layer lies above itself"
}

test "no deposit lies above itself, and no layer is correlated with itself" {
  pairs = [(1, 2), (3, 4)]
  sound = record_of(pairs, [], same: [(1, 3), (2, 4)])
  expect broken_by(:excavator, db => force(edit db, sound)) is none
  looped = record_of(pairs, [], same: each<List<(Int, Int)>>([(1, 4), (2, 3)], [(1, 2)], [(1, 1)]))
  expect broken_by(:excavator, db => force(edit db, looped)) == "no layer lies above itself"
  expect broken_by_sample(looped) == "no layer of an edition lies above itself"
}

// Layers 1 and 4 are only in a relation, 5 only has a find, 6 only a conclusion, and 7 and 8 only a
// correlation.
fn using_each_layer_once() -> Record {
  var record =
    record_of([(1, 2), (3, 4)], [coin(5, 100), coin(6, 100)], [laid_by(6, 100)], same: [(7, 8)])
  record.finds.swap_remove(2)
  record
}

test "whatever refers to a layer finds it in the record" {
  var record = using_each_layer_once()
  expect broken_by(:excavator, db => force(edit db, record)) is none
  record.layers.swap_remove(each(1, 4, 5, 6, 7, 8))
  expect broken_by(:excavator, db => force(edit db, record))
    == "whatever refers to a layer finds it in the record"
}

fn numbered(finds: [Int], conclusions: [Int]) -> Record {
  Record {
    ..record_of([(1, 2)], []),
    finds: Map.of(finds, number => (number, coin(1, 100))),
    conclusions: Map.of(conclusions, number => (number, laid_by(1, 100))),
  }
}

// Mill Lane has had three finds and two conclusions, and has just the second of each left.
fn with_removals() -> State {
  var db = sample_state()
  working = WorkingRecord { record: numbered([2], [2]), last_find: 3, last_conclusion: 2 }
  db.records.put("MIL27", Private("MIL27", working))
  db
}

fn broken_by_numbers(finds: [Int], conclusions: [Int], counts: (Int, Int)) -> Text? {
  broken_from(
    with_removals(),
    :excavator,
    db => force(edit db, numbered(finds, conclusions), counts: counts),
  )
}

test "no find's or conclusion's number is used twice" {
  rule = "no find's or conclusion's number is used twice"
  expect broken_by_numbers([2, 4], [3], (4, 3)) is none

  // Neither at once, nor later by winding a count back, nor by leaving a new number uncounted.
  expect broken_by_numbers([2, each(1, 3)], [2], (4, 2)) == rule
  expect broken_by_numbers([2], [1, 2], (3, 3)) == rule
  expect broken_by_numbers([], [], each((2, 2), (3, 1))) == rule
  expect broken_by_numbers([2, 4], [2], (3, 2)) == rule
  expect broken_by_numbers([2], [2, 3], (3, 2)) == rule

  // Removing the row would start the counts again.
  expect broken_from(with_removals(), :excavator, db => {
    force(edit db, Record {})
    db.records.remove("MIL27")
  }) == rule
}

test "every number that's in use has been counted" {
  rule = "every number that's in use has been counted"
  record = each(numbered([10], []), numbered([], [10]))
  expect broken_by_sample(record) == rule

  // No change could save this row, but a start could find it.
  var before = sample_state()
  before.records.put("MIL27", Private("MIL27", WorkingRecord { record }))
  expect broken_from(before, :excavator, db => force(edit db, record)) == rule
}

test "a published edition never changes" {
  rule = "a published edition never changes"
  expect broken_by(:archaeologist, db => db.editions.put(("MIL27", 1), edition_saying("Corrected")))
    == rule
  expect broken_by(:archaeologist, db => db.editions.remove(("MIL27", 1))) == rule
}

test "nobody changes what someone else cites" {
  expect broken_by(:reader, db => db.citations.put(("ann", "MIL27"), 1)) is none
  expect broken_by(:archaeologist, db => db.citations.put(("bo", "MIL27"), 1))
    == "nobody changes what someone else cites"
}

test "only a city archaeologist publishes" {
  second = edition_saying("Second")
  expect broken_by(:archaeologist, db => db.editions.put(("MIL27", 2), second)) is none
  expect broken_by(:excavator, db => db.editions.put(("MIL27", 2), second))
    == "only a city archaeologist publishes"
}

test "a new edition holds the team's work as it stood" {
  (rule, second) = ("a new edition holds the team's work as it stood", edition_saying("Second"))
  other = Edition { ..second, record: record_of([(1, 2)], []) }
  expect broken_by(:archaeologist, db => db.editions.put(("MIL27", 2), other)) == rule
  renamed = Edition { ..second, site: Site { name: "The mint" } }
  expect broken_by(:archaeologist, db => db.editions.put(("MIL27", 2), renamed)) == rule
  expect broken_by(:archaeologist, db => db.editions.put(("NEW27", 1), second)) == rule

  // Nobody can have reviewed what's recorded in the change that publishes it.
  expect broken_by(:archaeologist, db => {
    force(edit db, other.record)
    db.editions.put(("MIL27", 2), other)
  }) == rule
}

// Only the sample's editions needn't be copies of a working record, so only they can be at fault.
fn broken_by_sample(record: Record) -> Text? {
  broken_by(:archaeologist, db => {
    db.sites.insert(cheap_street.code, named("Cheap Street"))
    db.records.insert(cheap_street.code, Private(cheap_street.code, WorkingRecord {
      last_find: 9,
      last_conclusion: 9,
    }))

    db.journal.insert((cheap_street.code, "1"), entry_by("ann"))
    db.editions.insert((cheap_street.code, 1), Edition { ..edition_saying("First"), record })
  })
}

test "no layer of an edition lies above itself" {
  expect broken_by_sample(record_of([(1, 2), (2, 3), (1, 3)], [])) is none
  expect broken_by_sample(record_of([(1, 2), (2, 3), (3, each(1, 3))], []))
    == "no layer of an edition lies above itself"
}

test "whatever refers to a layer finds it in the edition" {
  var record = using_each_layer_once()
  expect broken_by_sample(record) is none
  record.layers.swap_remove(each(1, 4, 5, 6, 7, 8))
  expect broken_by_sample(record) == "whatever refers to a layer finds it in the edition"
}

test "editions are numbered from 1 without a gap" {
  key = ("MIL27", each(-1, 0, 3))
  expect broken_by(:archaeologist, db => db.editions.put(key, edition_saying("Next")))
    == "editions are numbered from 1 without a gap"
}

test "what's cited has been published" {
  (code, number) = each(("MIL27", 2), ("NEW27", 1))
  expect broken_by(:reader, db => db.citations.put(("ann", code), number))
    == "what's cited has been published"
}
