// Works out each layer's earliest possible date. Dates are never saved, so none can be out of date.
import ./record { Conclusion, Find, Record }
import ./sequence { Chain, LayerNumber, Sequence }
import ./year { Year }

// Why a layer can be no older than `find.year`. The chain leads from it down to the find's layer.
pub data Evidence { find_number: Int, find: Find, chain: Chain }

// A layer that no find dates has no entry.
pub type Dates = Map<LayerNumber, Evidence>

pub spec fn is_sound(evidence: Evidence, layer: LayerNumber, record: Record) -> Bool {
  record.finds.get(evidence.find_number) == evidence.find
    and not evidence.find.is_intrusive
    and record.sequence.leads_down(evidence.chain, layer, evidence.find.layer)
}

pub spec fn is_no_older_than(dates: Dates, layer: LayerNumber, year: Int) -> Bool {
  dates.get(layer) is some(evidence) and evidence.find.year.number >= year
}

// No layer is dated earlier than one that it lies on, or is correlated with.
spec fn rises(dates: Dates, sequence: Sequence) -> Bool {
  every lower, evidence in dates {
    every upper: LayerNumber {
      if sequence.is_step(upper, lower) {
        is_no_older_than(dates, upper, evidence.find.year.number)
      }
    }
  }
}

// The rule for dating, in the words of the brief.
pub spec fn are_earliest(dates: Dates, record: Record) -> Bool {
  // Each date is given by a find in or beneath its layer's deposit that didn't slip in later,
  are_given = every layer, evidence in dates { is_sound(evidence, layer, record) }

  // and no such find gives a later one.
  are_latest = every _, find in record.finds {
    every layer: LayerNumber {
      if not find.is_intrusive and record.sequence.is_at_or_above(layer, find.layer) {
        is_no_older_than(dates, layer, find.year.number)
      }
    }
  }

  are_given and are_latest
}

// A record with its dates. Only this module can make one, so the two always agree.
pub type DatedRecord { pub readonly record: Record, pub readonly dates: Dates }
  claim are_earliest(@dates, @record)

pub fn DatedRecord.new(record: Record) -> DatedRecord {
  DatedRecord { record, dates: earliest_dates(record) }
}

pub fn DatedRecord.year_of(self, layer: LayerNumber) -> Year? { @dates.get(layer)?.find.year }

// The layer's date is earlier than this year, or it has none.
pub fn DatedRecord.predates(self, layer: LayerNumber, year: Year) -> Bool {
  claim result == not is_no_older_than(@dates, layer, year.number)

  if @year_of(layer) is some(known) { known.number < year.number } else { true }
}

// The layers of one deposit always have the same date.
pub proof fn one_deposit_has_one_date(dated: DatedRecord, layer: LayerNumber, other: LayerNumber) {
  claim if dated.record.sequence.is_one_deposit(layer, other) {
    dated.year_of(layer) == dated.year_of(other)
  }

  order = dated.record.sequence
  prove every upper: LayerNumber {
    every lower, evidence in dated.dates {
      if order.is_step(upper, lower) {
        is_no_older_than(dated.dates, upper, evidence.find.year.number)
      }
    }
  } by {
    sequence.steps_up(order, evidence.find.layer)
  }

  sequence.passes_up(
    Sequence { same_as: order.same_as },
    other,
    it => dated.year_of(it) == dated.year_of(other),
  )
}

// The latest find dates its own deposit and all that's above it, the next dates what's left above
// itself, and so on. Of two finds from the same year, the one that was recorded first is cited.
fn earliest_dates(record: Record) -> Dates {
  claim are_earliest(result, record)
  claim rises(result, record.sequence)

  numbers = latest_first(record.finds)
  var dates = Dates(), dated = Set<LayerNumber>()
  for at, find_number in numbers {
    invariant every layer: LayerNumber { dated.has(layer) == dates.has(layer) }
    invariant every layer, evidence in dates { is_sound(evidence, layer, record) }
    invariant rises(dates, record.sequence)
    invariant every layer, _ in dates {
      at > 0 and is_no_older_than(dates, layer, record.finds[numbers[at - 1]].year.number)
    }

    invariant every i in 0..at {
      is_no_older_than(dates, record.finds[numbers[i]].layer, record.finds[numbers[i]].year.number)
    }

    find = record.finds[find_number]
    prove every layer, _ in dates { is_no_older_than(dates, layer, find.year.number) }
    if dated.has(find.layer) { continue }
    chains = record.sequence.chains_down_to(find.layer, avoided: dated)
    spread(edit dates, edit dated, chains, find_number, find)
  }

  prove every _, find in record.finds {
    if not find.is_intrusive { is_no_older_than(dates, find.layer, find.year.number) }
  }

  prove every chain: Chain { holds_along(dates, record.sequence, chain) } by {
    rises_along(dates, record.sequence, chain)
  }

  dates
}

// The later year comes first, and the lower number in a tie.
pub spec fn comes_first(finds: Map<Int, Find>, number: Int, other: Int) -> Bool {
  finds.get(number) is some(a)
    and finds.get(other) is some(b)
    and (a.year.number > b.year.number or (a.year == b.year and number < other))
}

// The numbers of the finds that count.
pub fn latest_first(finds: Map<Int, Find>) -> List<Int> {
  claim every number in result { finds.get(number) is some(find) and not find.is_intrusive }
  claim every number, find in finds { find.is_intrusive or result.has(number) }
  claim every j in 0..result.size {
    every i in 0..j { comes_first(finds, result[i], result[j]) }
  }

  counted = finds.keys().filter(number => not finds[number].is_intrusive)
  counted.sorted_by(number => (-finds[number].year.number, number))
}

// Dates the layer at the top of each chain by this find.
fn spread(
  edit dates: Dates,
  edit dated: Set<LayerNumber>,
  chains: Map<LayerNumber, Chain>,
  find_number: Int,
  find: Find,
) {
  claim every layer, chain in chains {
    dates.get(layer) is some(new) and identical(new, Evidence { find_number, find, chain })
  }

  claim every layer: LayerNumber {
    chains.has(layer) or identical(dates.get(layer), (old dates).get(layer))
  }

  claim every layer: LayerNumber {
    dated.has(layer) == (chains.has(layer) or (old dated).has(layer))
  }

  for layer, chain in chains {
    dates[layer] = Evidence { find_number, find, chain }
    dated.add(layer)
  }
}

spec fn holds_along(dates: Dates, sequence: Sequence, chain: [LayerNumber]) -> Bool {
  if chain.size > 0
      and sequence.leads_down(chain, chain[0], chain[chain.size - 1])
      and dates.get(chain[chain.size - 1]) is some(bottom) {
    is_no_older_than(dates, chain[0], bottom.find.year.number)
  }
}

// Dates that rise across each step rise along a whole chain.
proof fn rises_along(dates: Dates, sequence: Sequence, chain: [LayerNumber]) {
  require rises(dates, sequence)
  claim holds_along(dates, sequence, chain)

  if chain.size > 1 { rises_along(dates, sequence, chain[1..]) }
}

// Returns the evidence that overturns a conclusion, or none while it stands.
pub fn against(conclusion: Conclusion, dates: Dates) -> Evidence? {
  claim (result is not none)
    == is_no_older_than(dates, conclusion.layer, conclusion.by_year.number + 1)
  claim result is none or result == dates.get(conclusion.layer)

  evidence = try dates.get(conclusion.layer)
  if evidence.find.year.number > conclusion.by_year.number { evidence } else { none }
}
