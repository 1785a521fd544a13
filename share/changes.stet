// Which dates differ between two versions of a record, and why. The same comparison serves two
// editions, the unpublished work, and a find that's still being typed.
import ./dating { DatedRecord, Evidence }
import ./reasons { Gap }
import ./record { Conclusion }
import ./sequence { LayerNumber }
import ./year { Year }

// `evidence` is for the later of the two dates. So if the date has risen, it's the new evidence and
// the gaps were in the old version. If it has fallen, it's the old evidence and the gaps are new.
pub data DateChange {
  key layer: LayerNumber,
  was: Year?,
  now: Year?,
  has_risen: Bool,
  evidence: Evidence,
  gaps: List<Gap>,
}

// Covers the layers that are in both versions, in order of number.
pub fn date_changes(before: DatedRecord, after: DatedRecord) -> List<DateChange> {
  claim every layer, _ in after.record.layers {
    if before.record.layers.has(layer) and before.year_of(layer) != after.year_of(layer) {
      any change in result { change.layer == layer }
    }
  }

  claim every change in result {
    change.was != change.now and is_explained(change, before, after)
  }

  in_both = after.record.layers.keys().filter(layer => before.record.layers.has(layer))
  in_both.sorted().filter_map(layer => date_change(layer, before, after))
}

spec fn is_explained(change: DateChange, before: DatedRecord, after: DatedRecord) -> Bool {
  change.was == before.year_of(change.layer)
    and change.now == after.year_of(change.layer)
    and if change.has_risen {
      accounts_for(change, after, before)
    } else {
      accounts_for(change, before, after)
    }
}

// The evidence is what dates the layer in the version where it's later, and the gaps are why the
// other version doesn't.
spec fn accounts_for(change: DateChange, later: DatedRecord, earlier: DatedRecord) -> Bool {
  later.dates.get(change.layer) == change.evidence
    and not dating.is_no_older_than(earlier.dates, change.layer, change.evidence.find.year.number)
    and not change.gaps.is_empty()
    and change.gaps.all_distinct(gap => gap)
    and reasons.are_the_cause(change.gaps, change.evidence, change.layer, earlier.record)
}

fn date_change(layer: LayerNumber, before: DatedRecord, after: DatedRecord) -> DateChange? {
  claim (result is none) == (before.year_of(layer) == after.year_of(layer))
  claim if result is some(change) {
    change.layer == layer and is_explained(change, before, after)
  }

  (was, now) = (before.year_of(layer), after.year_of(layer))
  if after.dates.get(layer) is some(evidence) and is_after(evidence.find.year, was) {
    return DateChange {
      layer,
      was,
      now,
      has_risen: true,
      evidence,
      gaps: reasons.gaps(evidence, before.record),
    }
  }

  if before.dates.get(layer) is some(evidence) and is_after(evidence.find.year, now) {
    return DateChange {
      layer,
      was,
      now,
      has_risen: false,
      evidence,
      gaps: reasons.gaps(evidence, after.record),
    }
  }

  none
}

fn is_after(year: Year, other: Year?) -> Bool {
  if other is some(known) { year.number > known.number } else { true }
}

// The conclusions that the old dates allowed and the new ones don't. That includes one which has
// since been revised or withdrawn, so that a reader who relied on it is still told. A new
// layer had no old date, so nothing about it counts.
pub fn overturned(before: DatedRecord, after: DatedRecord) -> List<Conclusion> {
  claim every _, conclusion in before.record.conclusions {
    result.has(conclusion) == falls(conclusion, before, after)
  }

  published = before.record.conclusions.filter((_, conclusion) => falls(conclusion, before, after))
  newer = after.record.conclusions.filter((number, conclusion) => {
    before.record.layers.has(conclusion.layer)
      and not published.has(number)
      and falls(conclusion, before, after)
  })

  published.values() + newer.values()
}

// The conclusions that were overturned, and that the new dates allow again.
pub fn restored(before: DatedRecord, after: DatedRecord) -> List<Conclusion> {
  standing = after.record.conclusions.filter((number, conclusion) => {
    before.record.conclusions.get(number) is some(earlier)
      and dating.against(earlier, before.dates) is not none
      and falls(conclusion, after, before)
  })

  standing.values()
}

fn falls(conclusion: Conclusion, from: DatedRecord, to: DatedRecord) -> Bool {
  dating.against(conclusion, from.dates) is none
    and dating.against(conclusion, to.dates) is not none
}
