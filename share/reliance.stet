// What rests on correlations. They're judgments, so readers are told what would be so without them.
import ./dating { DatedRecord }
import ./record { Conclusion, Find, Record }
import ./sequence { LayerNumber, Sequence }
import ./year { Year }

// For each layer whose date rests on correlations, the one that it would have without them, if any.
pub type RestingDates = Map<LayerNumber, Year?>

// The find would count for the layer with no correlations at all.
spec fn counts_anyway(find: Find, layer: LayerNumber, record: Record) -> Bool {
  not find.is_intrusive
    and Sequence { covers: record.sequence.covers }.is_at_or_above(layer, find.layer)
}

// With no correlations, the layer could have been laid down by this year.
spec fn could_be_laid_by(year: Int, layer: LayerNumber, record: Record) -> Bool {
  every _, find in record.finds {
    if counts_anyway(find, layer, record) { find.year.number <= year }
  }
}

spec fn are_resting(resting: RestingDates, dated: DatedRecord) -> Bool {
  record = dated.record

  // It has just the layers that would have an earlier date, or none,
  has_just_those = every layer: LayerNumber {
    resting.has(layer)
      == (dated.year_of(layer) is some(year) and could_be_laid_by(year.number - 1, layer, record))
  }

  // each with the latest year of the finds that would still count for it.
  has_their_dates = every layer, without in resting {
    if without is some(year) {
      could_be_laid_by(year.number, layer, record)
        and any _, find in record.finds { counts_anyway(find, layer, record) and find.year == year }
    } else {
      every _, find in record.finds { not counts_anyway(find, layer, record) }
    }
  }

  has_just_those and has_their_dates
}

pub fn resting_dates(dated: DatedRecord) -> RestingDates {
  claim are_resting(result, dated)

  var resting = RestingDates()
  sequence = dated.record.sequence
  if sequence.same_as.is_empty() { return resting }

  bare = DatedRecord(Record { ..dated.record, sequence: Sequence { covers: sequence.covers } })
  for layer, evidence in dated.dates {
    invariant every other: LayerNumber {
      resting.has(other)
        == (dated.year_of(other) is some(year)
          and not _rest.has(other)
          and bare.predates(other, year))
    }

    invariant every other, without in resting { without == bare.year_of(other) }

    if bare.predates(layer, evidence.find.year) { resting[layer] = bare.year_of(layer) }
  }

  resting
}

// Whether the conclusion is overturned, but would stand with no correlations.
pub fn would_stand(conclusion: Conclusion, dated: DatedRecord, resting: RestingDates) -> Bool {
  claim if are_resting(resting, dated) {
    result
      == (dating.is_no_older_than(dated.dates, conclusion.layer, conclusion.by_year.number + 1)
        and could_be_laid_by(conclusion.by_year.number, conclusion.layer, dated.record))
  }

  if dating.against(conclusion, dated.dates) is none { return false }
  without = resting.get(conclusion.layer) else return false
  if without is some(year) { year.number <= conclusion.by_year.number } else { true }
}
