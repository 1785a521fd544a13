import ./record { Find, Sketch, coin, laid_by, record_of }

fn reason_for_top(a: Record, b: Record) -> Text {
  (before, after) = (DatedRecord(a), DatedRecord(b))
  moved = changes.date_changes(before, after)
  in_brief(moved, before, after)[moved[0].layer].text
}

// The reason that layer 1's date moved from one record to the other, and then back.
fn both_ways(a: Record, b: Record) -> List<Text> { [reason_for_top(a, b), reason_for_top(b, a)] }

test "each reason is worded for the way that the date moved" {
  dated = record_of([(1, 2)], [coin(2, 200)])
  expect both_ways(record_of([(1, 2)], []), dated) == [
    "Find 1, Coin, made in AD 200 or later, was recorded in layer 2.",
    "Find 1, Coin, was removed from the record.",
  ]
  expect both_ways(record_of([(1, 2)], [coin(2, -50, is_intrusive: true)]), dated) == [
    "Find 1, Coin, is no longer marked as intrusive and was redated from 50 BC to AD 200.",
    "Find 1, Coin, was marked as intrusive and was redated from AD 200 to 50 BC.",
  ]
  expect both_ways(record_of([(1, 2)], [coin(3, 200)]), dated)
    == ["Find 1, Coin, was moved from layer 3 to 2.", "Find 1, Coin, was moved from layer 2 to 3."]
  expect both_ways(record_of([(2, 1)], [coin(2, 200)]), dated) == [
    "Find 1, Coin, now counts because layer 1 was recorded as lying on 2.",
    "Find 1, Coin, stopped counting because layer 1 is no longer recorded as lying on 2.",
  ]
}

test "readers are told of the relation that moved a date, and not of one that was only replaced" {
  before = record_of([(1, 2), (2, 3)], [coin(3, 200)])
  expect both_ways(before, record_of([(1, 4), (4, 2)], [coin(3, 200)])) == [
    "Find 1, Coin, stopped counting because layer 2 is no longer recorded as lying on 3.",
    "Find 1, Coin, now counts because layer 2 was recorded as lying on 3.",
  ]
}

test "several relations share one clause" {
  before = record_of([(1, 2), (2, 3)], [coin(3, 200)])
  expect both_ways(before, record_of([(4, 1)], [coin(4, 100)]))[0]
    == "Find 1, Coin, was redated from AD 200 to AD 100 and was moved from layer 3 to 4 and stopped counting because layer 1 is no longer recorded as lying on 2, nor 2 on 3."
  expect both_ways(before, record_of([(4, 1)], [coin(3, 200)]))[1]
    == "Find 1, Coin, now counts because layer 1 was recorded as lying on 2, and 2 on 3."
}

test "a correlation is worded as one, alone or among relations" {
  apart = record_of([(1, 9)], [coin(5, 200)])
  expect both_ways(apart, record_of([], [coin(5, 200)], same: [(5, 1)])) == [
    "Find 1, Coin, now counts because layer 1 was recorded as the same as 5.",
    "Find 1, Coin, stopped counting because layer 1 is no longer recorded as the same as 5.",
  ]
  expect both_ways(apart, record_of([(1, 2), (3, 4), (4, 5)], [coin(5, 200)], same: [(2, 3)])) == [
    "Find 1, Coin, now counts because layer 1 was recorded as lying on 2, and 2 as the same as 3, and 3 as lying on 4, and 4 on 5.",
    "Find 1, Coin, stopped counting because layer 1 is no longer recorded as lying on 2, nor 2 as the same as 3, nor 3 as lying on 4, nor 4 on 5.",
  ]
}

test "amendments list each correlation once, even one that others imply" {
  before = record_of([], [], same: [(21, 22), (23, 22)])
  expect amendments(before, DatedRecord(record_of([], [], same: [(22, 21), (23, 21)])))
    == ["Recorded that layer 21 is the same as 23", "Withdrew that layer 22 is the same as 23"]
}

test "a fall names three finds, and only says that there are more if there are" {
  (none_left, three) = (record_of([(1, 2)], []), [coin(1, 100), coin(2, 300), coin(2, 200)])
  removed = [2, 3, 1].map(number => "Find {number}, Coin, was removed from the record.").join(" ")
  expect both_ways(record_of([(1, 2)], three), none_left)
    == [removed, "Find 2, Coin, made in AD 300 or later, was recorded in layer 2."]
  expect reason_for_top(record_of([(1, 2)], three + [coin(2, 100)]), none_left)
    == "{removed} There are more, which the layer's panel names."
}

test "amendments list what was added, removed and edited" {
  before =
    record_of([(1, 2), (2, 3)], [coin(2, 200), coin(3, 10)], [laid_by(1, 60), laid_by(2, 60)])
  after = record_of([(1, 2), (4, 2)], [coin(2, 210, is_intrusive: true)], [laid_by(1, 300)])
  expect amendments(before, DatedRecord(after)) == [
    "Removed layer 3, Layer 3",
    "Added layer 4, Layer 4, which has no date",
    "Recorded that layer 4 lies on 2",
    "Withdrew that layer 2 lies on 3",
    "Edited find 1, Coin: redated from AD 200 to AD 210, marked as intrusive",
    "Removed find 2, Coin (AD 10), in layer 3",
    "Revised “Layer 1 is early” (layer 1 by AD 60) to “Layer 1 is early” (layer 1 by AD 300)",
    "Withdrew “Layer 2 is early” (layer 2 by AD 60)",
  ]
}

test "readers are told that a redated coin is now called something else" {
  before = record_of([], [Find { ..coin(1, 71), title: "As of Vespasian" }])
  after = record_of([], [Find { ..coin(1, 271), title: "Radiate of Tetricus" }])
  expect amendments(before, DatedRecord(after)) == [
    "Edited find 1, Radiate of Tetricus: renamed from “As of Vespasian”, redated from AD 71 to AD 271",
  ]
}

// Layer 1, a find and a conclusion, with each of their 12 parts changed if its bit is set.
fn edited(parts: Int) -> Record {
  is_set = List.filled_by(12, bit => ((parts >> bit) & 1) == 1)
  var record = record_of([(1, 2)], [coin(1, 100)], [laid_by(1, 100)])
  edit layer = record.layers[1]
  if is_set[0] { layer.title = "Wall" }
  if is_set[1] { layer.kind = :structure }
  if is_set[2] { layer.description = "Flint" }
  edit find = record.finds[1]
  if is_set[3] { find.title = "Jar" }
  if is_set[4] { find.kind = :pottery }
  if is_set[5] { find.layer = 2 }
  if is_set[6] { find.year.number = 200 }
  if is_set[7] { find.is_intrusive = true }
  if is_set[8] { find.note = "Burnt" }
  edit conclusion = record.conclusions[1]
  if is_set[9] { conclusion.statement = "It's late" }
  if is_set[10] { conclusion.layer = 2 }
  if is_set[11] { conclusion.by_year.number = 200 }
  record
}

test "no change hides behind another: different edits are never told in the same words" {
  now = DatedRecord(edited(0))
  var told = Set<List<Text>>()
  for parts in 0..4_096 {
    words = amendments(edited(parts), now)
    expect not told.has(words)
    told.add(words)
  }
}

test "there's an amendment just when the records differ" (a: Sketch, b: Sketch) {
  expect amendments(a.record(), DatedRecord(b.record())).is_empty() == (a.record() == b.record())
}

test "a description or a note is shown just if it's new or edited, whatever else was" {
  for parts in 0..4_096 {
    (has_description, has_note) = (((parts >> 2) & 1) == 1, ((parts >> 8) & 1) == 1)
    var written = List<Text>()
    if has_description { written.push("Flint") }
    if has_note { written.push("Burnt") }
    record = edited(parts)
    for before in [Record {}, edited(0)] {
      expect record_passages(before, record).map(passage => passage.now) == written
    }

    expect record_passages(record, edited(0)).map(passage => passage.now)
      == List<Text>.filled(written.size, "")
    expect record_passages(record, record).is_empty()
  }
}

test "a refusal says which steps of the loop are correlations" {
  columns = [(1, 2), (2, 3), (11, 12), (12, 13)]
  earlier = record_of(columns, [], same: [(2, 12)]).sequence
  (is_correlation, a, b, words) = each(
    (true, 1, 2, "1 above itself: 1 lies on 2, which is the same as 1."),
    (true, 1, 3, "1 above itself: 1 lies on 2, which lies on 3, which is the same as 1."),
    (false, 2, 12, "2 above itself: 2 lies on 12, which is the same as 2."),
    (false, 3, 1, "3 above itself: 3 above 1 above 2 above 3."),
  )

  var proposed = copy earlier
  if is_correlation { proposed.correlate(a, b) } else { proposed.add(a, b) }
  chain = proposed.new_loop(earlier) else panic("it makes a loop")
  expect loop_refusal(chain, proposed) == "That would put layer {words}"
}
