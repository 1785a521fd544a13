// Gives a layer another number, and changes nothing else.
import ./dating { DatedRecord }
import ./record { Conclusion, Find, Record }
import ./sequence { LayerNumber, Links, Sequence }

// The two numbers change places, so that no two layers can ever be merged. For a correction, no
// layer has the second. Everything keeps its order, which decides between equally short chains.
pub fn renumbered(record: Record, from: LayerNumber, to: LayerNumber) -> Record {
  claim is_renumbering(result, record, from, to)

  // A new field won't compile until it's listed here.
  Record { layers, sequence: Sequence { covers, same_as }, finds, conclusions } = record
  Record {
    layers: Map.of(layers.keys(), number => (swapped(number, from, to), layers[number])),
    sequence: Sequence { covers: relinked(covers, from, to), same_as: relinked(same_as, from, to) },
    finds: Map.of(finds.keys(), number => {
      (number, Find { ..finds[number], layer: swapped(finds[number].layer, from, to) })
    }),
    conclusions: Map.of(conclusions.keys(), number => {
      (
        number,
        Conclusion { ..conclusions[number], layer: swapped(conclusions[number].layer, from, to) },
      )
    }),
  }
}

fn relinked(links: Links, from: LayerNumber, to: LayerNumber) -> Links {
  claim every a: LayerNumber {
    every b: LayerNumber {
      sequence.has_link(result, a, b)
        == sequence.has_link(links, traded(a, from, to), traded(b, from, to))
    }
  }

  var moved = Links()
  for layer, linked in links {
    invariant every a: LayerNumber {
      every b: LayerNumber {
        sequence.has_link(moved, a, b)
          == (sequence.has_link(links, traded(a, from, to), traded(b, from, to))
            and not _rest.has(traded(a, from, to)))
      }
    }

    moved[swapped(layer, from, to)] = Set.of(linked.keys().map(other => swapped(other, from, to)))
  }

  moved
}

fn swapped(layer: LayerNumber, from: LayerNumber, to: LayerNumber) -> LayerNumber {
  if layer == from { to } else if layer == to { from } else { layer }
}

// The claims don't use `swapped`, or a slip there would change them along with the code.
spec fn traded(layer: LayerNumber, a: LayerNumber, b: LayerNumber) -> LayerNumber {
  if layer == a { b } else if layer == b { a } else { layer }
}

// `after` says all that `before` does and no more, with each of the two numbers for the other.
pub spec fn is_renumbering(after: Record, before: Record, a: LayerNumber, b: LayerNumber) -> Bool {
  has_layers = every layer: LayerNumber {
    after.layers.get(layer) == before.layers.get(traded(layer, a, b))
  }

  has_finds = every number: Int {
    after.finds.get(number)
      == before.finds.get(number).map(it => Find { ..it, layer: traded(it.layer, a, b) })
  }

  has_conclusions = every number: Int {
    after.conclusions.get(number) == before.conclusions.get(number)
      .map(it => Conclusion { ..it, layer: traded(it.layer, a, b) })
  }

  has_layers
    and has_finds
    and has_conclusions
    and has_same_steps(after.sequence, before.sequence, a, b)
}

spec fn has_same_steps(after: Sequence, before: Sequence, a: LayerNumber, b: LayerNumber) -> Bool {
  every upper: LayerNumber {
    every lower: LayerNumber {
      after.lies_on(upper, lower) == before.lies_on(traded(upper, a, b), traded(lower, a, b))
        and after.is_correlated(upper, lower)
          == before.is_correlated(traded(upper, a, b), traded(lower, a, b))
    }
  }
}

// Every layer has the date that it had, and every conclusion stands just if it did.
spec fn has_same_dates(
  after: DatedRecord,
  before: DatedRecord,
  a: LayerNumber,
  b: LayerNumber,
) -> Bool {
  (every layer: LayerNumber { after.year_of(traded(layer, a, b)) == before.year_of(layer) })
    and every number, was in before.record.conclusions {
      after.record.conclusions.get(number) is some(now)
        and (dating.against(now, after.dates) is none)
          == (dating.against(was, before.dates) is none)
    }
}

pub proof fn changes_no_date(
  after: DatedRecord,
  before: DatedRecord,
  a: LayerNumber,
  b: LayerNumber,
) {
  claim if is_renumbering(after.record, before.record, a, b) { has_same_dates(after, before, a, b) }

  if is_renumbering(after.record, before.record, a, b) {
    prove is_renumbering(before.record, after.record, a, b)
    prove every layer: LayerNumber {
      after.year_of(traded(layer, a, b)) == before.year_of(layer)
    } by {
      is_no_earlier(after, before, a, b, layer)
      is_no_earlier(before, after, a, b, traded(layer, a, b))
    }
  }
}

// A date's chain of evidence can be followed in the other record too.
proof fn is_no_earlier(
  after: DatedRecord,
  before: DatedRecord,
  a: LayerNumber,
  b: LayerNumber,
  layer: LayerNumber,
) {
  require is_renumbering(after.record, before.record, a, b)
  claim if before.year_of(layer) is some(year) {
    dating.is_no_older_than(after.dates, traded(layer, a, b), year.number)
  }

  if before.dates.get(layer) is some(evidence) {
    chain = evidence.chain.map(it => traded(it, a, b))
    prove after.record.sequence.leads_down(
      chain,
      traded(layer, a, b),
      traded(evidence.find.layer, a, b),
    )
    prove after.record.finds.get(evidence.find_number)
      == Find { ..evidence.find, layer: traded(evidence.find.layer, a, b) }
  }
}
