// Which finds account for a changed date. A date rises by one find, but it only falls if every find
// that's later than the new date has stopped counting or been redated.
part causes_proof

import ./dating { DatedRecord, Evidence }
import ./reasons { Climbs, Gap }
import ./record { Record }
import ./sequence { Chain, LayerNumber, Sequence, Ways }
import ./year { Year }

// `evidence` is from the version with the later date, and the gaps are in the other. So if the date
// has risen, the evidence is new and the gaps were in the old version.
pub data Cause { evidence: Evidence, gaps: List<Gap> }

// Gives each of these layers its first `most` causes, which are none if its date hasn't changed.
pub fn causes(
  layers: [LayerNumber],
  before: DatedRecord,
  after: DatedRecord,
  most: Int,
) -> Map<LayerNumber, List<Cause>> {
  require most > 0
  claim every layer in layers {
    result.get(layer) is some(found) and account_for(found, layer, before, after, most)
  }

  lost = lost_evidence(layers, before, after, most)
  var found = Map<LayerNumber, List<Cause>>(), climbs_before = Climbs(), climbs_after = Climbs()
  for at, layer in layers {
    invariant every i in 0..at {
      found.get(layers[i]) is some(given) and account_for(given, layers[i], before, after, most)
    }

    found[layer] = if after.dates.get(layer) is some(evidence)
        and before.predates(layer, evidence.find.year) {
      explain([evidence], layer, after.record, before.record, edit climbs_before)
    } else {
      explain(lost[layer], layer, before.record, after.record, edit climbs_after)
    }
  }

  found
}

spec fn account_for(
  found: [Cause],
  layer: LayerNumber,
  before: DatedRecord,
  after: DatedRecord,
  most: Int,
) -> Bool {
  if after.dates.get(layer) is some(evidence)
      and not dating.is_no_older_than(before.dates, layer, evidence.find.year.number) {
    found.size == 1
      and found[0].evidence == evidence
      and is_true(found[0], layer, after.record, before.record)
  } else {
    are_first_lost(found.map(cause => cause.evidence), layer, before, after, most)
      and every cause in found { is_true(cause, layer, before.record, after.record) }
  }
}

spec fn is_true(cause: Cause, layer: LayerNumber, own: Record, other: Record) -> Bool {
  not cause.gaps.is_empty()
    and cause.gaps.all_distinct(gap => gap)
    and reasons.are_the_cause(cause.gaps, cause.evidence, layer, other)
    and every gap in cause.gaps { reasons.is_well_named(gap, own.sequence) }
}

// The find counted for the layer, with a year later than its new date, or it now has no date.
spec fn is_lost(number: Int, layer: LayerNumber, before: DatedRecord, after: DatedRecord) -> Bool {
  before.record.finds.get(number) is some(find)
    and not find.is_intrusive
    and before.record.sequence.is_at_or_above(layer, find.layer)
    and not dating.is_no_older_than(after.dates, layer, find.year.number)
}

// Each is a lost find, and they're in order. One is only left out if `most` come before it.
spec fn are_first_lost(
  found: [Evidence],
  layer: LayerNumber,
  before: DatedRecord,
  after: DatedRecord,
  most: Int,
) -> Bool {
  finds = before.record.finds
  found.size <= most
    and (every it in found {
      dating.is_sound(it, layer, before.record) and is_lost(it.find_number, layer, before, after)
    })
    and (every j in 0..found.size {
      every i in 0..j {
        dating.comes_first(finds, found[i].find_number, found[j].find_number)
      }
    })
    and every number, _ in finds {
      if is_lost(number, layer, before, after) {
        (any it in found { it.find_number == number })
          or (found.size == most and dating.comes_first(finds, found[most - 1].find_number, number))
      }
    }
}

spec fn is_missing_from(evidence: Evidence, layer: LayerNumber, other: Record) -> Bool {
  evidence.chain.first() == layer
    and evidence.chain.last() == evidence.find.layer
    and not (other.finds.get(evidence.find_number) is some(same)
      and not same.is_intrusive
      and same.year.number >= evidence.find.year.number
      and other.sequence.is_at_or_above(layer, same.layer))
}

fn explain(
  evidence: [Evidence],
  layer: LayerNumber,
  own: Record,
  other: Record,
  edit climbs: Climbs,
) -> List<Cause> {
  proved require reasons.are_true_of(climbs, other.sequence)
  proved require every it in evidence { is_missing_from(it, layer, other) }
  claim reasons.are_true_of(climbs, other.sequence)
  claim result.size == evidence.size
  claim every i, cause in result {
    identical(cause.evidence, evidence[i]) and is_true(cause, layer, own, other)
  }

  var found = List<Cause>()
  for it in evidence {
    found.push(Cause { evidence: it, gaps: reasons.gaps(it, own.sequence, other, edit climbs) })
  }

  found
}

// Climbs from each find in turn, latest first. Layers where a climb finds nothing lost can't lose
// an earlier find either, so they're settled, and aren't climbed again.
fn lost_evidence(
  layers: [LayerNumber],
  before: DatedRecord,
  after: DatedRecord,
  most: Int,
) -> Lost {
  require most > 0
  claim every layer in layers {
    result.get(layer) is some(found) and are_first_lost(found, layer, before, after, most)
  }

  finds = before.record.finds
  numbers = dating.latest_first(finds)
  var lost = Map.of(layers, layer => (layer, List<Evidence>())), settled = Set<LayerNumber>()
  for at, number in numbers {
    invariant every layer in layers { lost.has(layer) }
    invariant every layer, found in lost {
      are_first_among(numbers[..at], found, layer, before, after, most)
    }

    invariant holds_all_above(settled, before.record.sequence)
    invariant every layer in settled {
      at > 0 and not could_lose(lost, layer, finds[numbers[at - 1]].year, after, most)
    }

    spec earlier = lost
    prove every layer in settled { not could_lose(lost, layer, finds[number].year, after, most) }
    add_where_lost(edit lost, edit settled, number, before, after, most)
    prove every layer, found in lost {
      are_first_among(numbers[..at + 1], found, layer, before, after, most)
    } by {
      one_more_find(numbers, at, earlier[layer], found, layer, before, after, most)
    }
  }

  lost
}

type Lost = Map<LayerNumber, List<Evidence>>

// Whether a find of this year belongs next in the layer's list, if it counted there.
fn could_lose(lost: Lost, layer: LayerNumber, year: Year, after: DatedRecord, most: Int) -> Bool {
  lost.get(layer) is some(found) and found.size < most and after.predates(layer, year)
}

fn add_where_lost(
  edit lost: Lost,
  edit settled: Set<LayerNumber>,
  find_number: Int,
  before: DatedRecord,
  after: DatedRecord,
  most: Int,
) {
  proved require before.record.finds.get(find_number) is some(it) and not it.is_intrusive
  spec year = before.record.finds[find_number].year
  proved require holds_all_above(settled, before.record.sequence)
  proved require every layer in settled { not could_lose(lost, layer, year, after, most) }
  claim holds_all_above(settled, before.record.sequence)
  claim every layer in settled { not could_lose(lost, layer, year, after, most) }
  claim every layer: LayerNumber { lost.has(layer) == (old lost).has(layer) }
  claim every layer, found in lost {
    is_next((old lost)[layer], found, find_number, layer, before, after, most)
  }

  (find, sequence) = (before.record.finds[find_number], before.record.sequence)
  ways = sequence.climb(find.layer, avoided: settled)
  proof climb_reaches_all(sequence, ways, find.layer, settled)
  var is_lost_anywhere = false
  for layer, _ in ways {
    invariant every other: LayerNumber { lost.has(other) == (old lost).has(other) }
    invariant is_lost_anywhere or identical(lost, old lost)
    invariant every other, found in lost {
      if ways.has(other) and not _rest.has(other) {
        is_next((old lost)[other], found, find_number, other, before, after, most)
      } else {
        identical(found, (old lost)[other])
      }
    }

    if could_lose(lost, layer, find.year, after, most) {
      chain = sequence.follow(ways, layer, find.layer)
      lost[layer].push(Evidence { find_number, find, chain })
      is_lost_anywhere = true
    }
  }

  if not is_lost_anywhere { settled.extend(ways.keys()) }
}
