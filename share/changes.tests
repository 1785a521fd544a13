import sim
import ./causes { Cause }
import ./reasons { Gap }
import ./record { Find, Record, Sketch, coin, laid_by, record_of }
import ./sequence { FewLayers, either_way, in_or_beneath, is_in_order, sequence_of }
import ./wording

const column = [(1, 2), (2, 3)]

// Each changed date, with its first `most` causes.
fn explained(a: Record, b: Record, most: Int = Int.max_value()) -> List<(DateChange, List<Cause>)> {
  (before, after) = (DatedRecord(a), DatedRecord(b))
  moved = date_changes(before, after)
  found = causes.causes(moved.map(change => change.layer), before, after, most)
  moved.map(change => (change, found[change.layer]))
}

// The gaps of the find that gives the later date.
fn gaps_by_layer(before: Record, after: Record) -> List<(Int, List<Gap>)> {
  explained(before, after).map(((change, found)) => (Int(change.layer), found[0].gaps))
}

test "a new find moves the dates above it, but not one that was already later" {
  before = record_of(column, [coin(1, 300), coin(3, 50)])
  after = record_of(column, [coin(1, 300), coin(3, 50), coin(2, 200)])
  [(change, [cause])] = explained(before, after) else panic("one date moves, for one find")
  expect (change.layer, change.was?.number, change.now?.number) == (2, 50, 200)
  expect change.has_risen and cause.evidence.find_number == 3 and cause.gaps == [:no_find]
}

test "a date that falls is explained by what became of its evidence" {
  before = record_of(column, [coin(2, 200)])
  marked = record_of(column, [coin(2, 200, is_intrusive: true)])
  expect gaps_by_layer(before, marked) == [(1, [:intrusive]), (2, [:intrusive])]
  expect gaps_by_layer(before, record_of(column, [coin(1, 200)])) == [(2, [:other_layer(1)])]
  expect gaps_by_layer(before, record_of([(1, 3), (2, 3)], [coin(2, 200)]))
    == [(1, [:no_relation(1, 2)])]
}

test "an edit that made no difference to a layer isn't given as a reason" {
  (before, after) = (record_of(column, [coin(2, 100)]), record_of(column, [coin(3, 200)]))
  redated = Gap.earlier_year(Year { number: 100 })
  expect gaps_by_layer(before, after)
    == [(1, [redated]), (2, [redated]), (3, [redated, :other_layer(2)])]
}

// Why layer 1's date differs, which has to be the same whichever version came first.
fn gaps_of_top(a: Record, b: Record) -> List<Gap> {
  expect gaps_by_layer(a, b) == gaps_by_layer(b, a)
  [(1, found), ..] = gaps_by_layer(a, b) else panic("layer 1's date moves")
  found
}

test "a relation that gave way to a new layer in between isn't blamed" {
  before = record_of(column, [coin(3, 200)])
  expect gaps_of_top(before, record_of([(1, 4), (4, 2)], [coin(3, 200)])) == [:no_relation(2, 3)]
}

test "a relation that a shortcut goes round isn't blamed" {
  before = record_of([(1, 2), (2, 3), (3, 4)], [coin(4, 200)])
  expect gaps_of_top(before, record_of([(1, 3), (2, 3)], [coin(4, 200)])) == [:no_relation(3, 4)]
  expect gaps_of_top(before, record_of([(2, 3), (2, 4), (5, 1)], [coin(4, 200)]))
    == [:no_relation(1, 2)]
}

test "a find's move is only blamed if it took the find off the chain" {
  before = record_of([(1, 2), (2, 3), (3, 4), (5, 1)], [coin(3, 200)])
  rest = [(2, 3), (3, 4), (5, 1)]
  expect gaps_of_top(before, record_of(rest, [coin(each(2, 4), 200)])) == [:no_relation(1, 2)]
  expect gaps_of_top(before, record_of(rest, [coin(5, 200)]))
    == [:other_layer(5), :no_relation(1, 2)]
}

test "a chain with two missing steps has both given, from the top down" {
  before = record_of([(1, 2), (2, 3), (3, 4)], [coin(4, 200)])
  expect gaps_of_top(before, record_of([(2, 3), (5, 1)], [coin(4, 200)]))
    == [:no_relation(1, 2), :no_relation(3, 4)]
}

test "a correlation isn't blamed if others go round it, or if it only took a relation's place" {
  ring = record_of([], [coin(4, 200)], same: [(1, 2), (2, 3), (3, 4)])
  expect gaps_of_top(ring, record_of([], [coin(4, 200)], same: [(1, 5), (5, 3)]))
    == [:no_correlation(3, 4)]
  expect gaps_of_top(ring, record_of([(1, 2), (3, 2)], [coin(4, 200)], same: [(3, 4)]))
    == [:no_correlation(2, 3)]
  expect gaps_of_top(
    record_of(column, [coin(3, 200)]),
    record_of([], [coin(3, 200)], same: [(1, 2)]),
  ) == [:no_relation(2, 3)]
}

test "a correlation isn't blamed for a find that relations would have brought anyway" {
  after = record_of([(1, 2), (2, 3), (3, 4), (1, 5)], [coin(4, 200)], same: [(4, 5)])
  expect gaps_of_top(record_of([(1, 2), (2, 3), (1, 5)], [coin(4, 200)]), after)
    == [:no_relation(3, 4)]
}

test "a find's move within a deposit isn't blamed" {
  before = record_of([], [coin(2, 100)], same: [(1, 2), (2, 3)])
  expect gaps_of_top(before, record_of([], [coin(3, 200)], same: [(1, 2), (2, 3)]))
    == [:earlier_year(Year { number: 100 })]
}

// A slow model: puts back in `other` what these gaps name, and sees if the find gives the date.
fn counts_once_mended(layer: Int, cause: Cause, mended: [Gap], other: Record) -> Bool {
  wanted = cause.evidence.find
  var find = other.finds.get(cause.evidence.find_number) else return mended == [:no_find]
  var pairs = other.sequence.relations().map(pair => (Int(pair.0), Int(pair.1)))
  pairs.extend(either_way(other.sequence.correlations().map(pair => (Int(pair.0), Int(pair.1)))))
  for gap in mended {
    match gap {
      :no_find => return false
      :intrusive => find.is_intrusive = false
      :earlier_year(_) => find.year = wanted.year
      :other_layer(_) => find.layer = wanted.layer
      :no_relation(upper, lower) => pairs.push((upper, lower))
      :no_correlation(upper, lower) => pairs.extend(either_way([(upper, lower)]))
    }
  }

  not find.is_intrusive
    and find.year.number >= wanted.year.number
    and in_or_beneath(pairs, layer).has(find.layer)
}

fn expect_true_reasons(before: Record, after: Record) {
  for (change, found) in explained(before, after) {
    (own, other) = if change.has_risen { (after, before) } else { (before, after) }
    expect not found.is_empty()
    for cause in found {
      expect counts_once_mended(change.layer, cause, cause.gaps, other)
      for left in cause.gaps {
        if left is :no_relation(upper, lower) { expect own.sequence.lies_on(upper, lower) }
        if left is :no_correlation(upper, lower) { expect own.sequence.is_correlated(upper, lower) }
        expect not counts_once_mended(
          change.layer,
          cause,
          cause.gaps.filter(gap => gap != left),
          other,
        )
      }
    }
  }
}

test "undoing all the reasons brings a date back, and undoing fewer doesn't" (
  a: Sketch,
  b: Sketch,
) {
  expect_true_reasons(a.record(), b.record())
}

// A slow model: the finds that count for a layer, latest first, each with its number and year.
fn counting_for(layer: Int, sketch: Sketch) -> List<(Int, Int)> {
  beneath = in_or_beneath(sketch.steps(), layer)
  counted =
    sketch.record().finds.filter((_, find) => beneath.has(find.layer) and not find.is_intrusive)
  counted.map((number, find) => (number, find.year.number)).sorted_by(it => (-it.1, it.0))
}

test "a fallen date accounts for just the finds that were later than the new one" (
  a: Sketch,
  b: Sketch,
) {
  most = each(1, 2, Int.max_value())
  for (change, found) in explained(a.record(), b.record(), most: most) {
    if change.has_risen { continue }
    new_date = counting_for(change.layer, b).first()?.1 else Int.min_value()
    lost = counting_for(change.layer, a).filter(it => it.1 > new_date).map(it => it.0)
    expect found.map(cause => cause.evidence.find_number) == lost[..min(lost.size, most)]
  }
}

// Generated records seldom have a long chain.
test "the reasons are true whatever becomes of a column of five layers" {
  before = record_of([(1, 2), (2, 3), (3, 4), (4, 5)], [coin(4, 200)])
  possible = [(1, 2), (1, 3), (1, 4), (1, 5), (2, 3), (2, 4), (2, 5), (3, 4), (3, 5), (4, 5)]
  for chosen in 0..1024 {
    pairs = List.filled_by(10, i => i).filter(i => ((chosen >> i) & 1) == 1).map(i => possible[i])
    for layer in 1..=5 {
      expect_true_reasons(before, Record {
        ..record_of(pairs, [coin(layer, 200)]),
        layers: before.layers,
      })
    }
  }
}

test "the reasons are true whatever becomes of a chain with correlations in it" {
  before = record_of([(2, 3)], [coin(4, 200)], same: [(1, 2), (3, 4)])
  possible = [(1, 2), (1, 3), (1, 4), (2, 3), (2, 4), (3, 4)]
  for chosen in 0..4_096 {
    var pairs = List<(Int, Int)>(), same = List<(Int, Int)>()
    for i, (a, b) in possible {
      match (chosen >> (2 * i)) & 3 {
        1 => pairs.push((a, b))
        2 => pairs.push((b, a))
        3 => same.push((a, b))
        else => {}
      }
    }

    if not is_in_order(pairs, same) { continue }
    for layer in 1..=4 {
      after = record_of(pairs, [coin(layer, 200)], same: same)
      expect_true_reasons(before, Record { ..after, layers: before.layers })
    }
  }
}

test "new evidence for the same year isn't a change of date" {
  expect gaps_by_layer(
    record_of([(1, 2)], [coin(2, 100)]),
    record_of([(1, 2)], [coin(2, 90), coin(2, 100)]),
  ).is_empty()
}

test "an overturned conclusion is reported even if it's quietly revised or withdrawn" {
  before =
    DatedRecord(record_of(column, [coin(3, 50)], [laid_by(1, 60), laid_by(3, 60), laid_by(2, 10)]))
  (year, is_withdrawn) = (each(60, 65, 90), each(true, false))
  var now = record_of(
    column,
    [coin(3, 50), coin(2, 70)],
    [laid_by(1, year), laid_by(3, 60), laid_by(2, 10)],
  )
  if is_withdrawn { now.conclusions.swap_remove(1) }

  // Its later wording is given if that's overturned too.
  told = laid_by(1, if year == 65 and not is_withdrawn { 65 } else { 60 })
  expect overturned(before, DatedRecord(now)).into_list()
    == [(1, Overturning { conclusion: told, ground: :risen_date })]
}

test "a new conclusion counts as overturned too, even if its layer is new or it never stood" {
  before = DatedRecord(record_of(column, [coin(3, 50)], [laid_by(1, 60)]))
  conclusions = [laid_by(1, 60), laid_by(2, 50), laid_by(4, 60), laid_by(2, 49), laid_by(2, 70)]
  after = DatedRecord(record_of([(4, 1), (1, 2), (2, 3)], [coin(3, 70)], conclusions))
  expect overturned(before, after).keys() == [1, 2, 3, 4]
}

test "a conclusion that stood and is now overturned is reported, however it was revised" (
  a: Sketch,
  b: Sketch,
  layers: (FewLayers, FewLayers),
) {
  (was, now) = (laid_by(layers.0, each(-2, 2)), laid_by(layers.1, each(-2, 2)))
  before = DatedRecord(record_of(a.relations(), a.finds(), [was], same: a.correlations()))
  after = DatedRecord(record_of(b.relations(), b.finds(), [now], same: b.correlations()))
  if dating.against(was, before.dates) is none and dating.against(now, after.dates) is not none {
    expect overturned(before, after).keys() == [1]
  }
}

test "the conclusions whose old wording the new dates overturn are listed first" {
  before =
    DatedRecord(record_of(column, [coin(3, 50)], [laid_by(1, 90), laid_by(1, 60), laid_by(2, 60)]))
  after =
    DatedRecord(record_of(column, [coin(3, 70)], [laid_by(1, 60), laid_by(1, 90), laid_by(2, 65)]))
  expect overturned(before, after).keys() == [2, 3, 1]
}

test "two conclusions in the same words each count" {
  twins = [laid_by(1, 60), laid_by(1, 60)]
  early = DatedRecord(record_of(column, [coin(3, 50)], twins))
  late = DatedRecord(record_of(column, [coin(3, 70)], twins))
  expect overturned(early, late).keys() == [1, 2] and restored(late, early).keys() == [1, 2]
}

test "a conclusion stands again when the find against it turns out to be intrusive" {
  before = DatedRecord(record_of(column, [coin(2, 70)], [laid_by(1, 60), laid_by(1, 80)]))
  after = DatedRecord(
    record_of(column, [coin(2, 70, is_intrusive: true)], [laid_by(1, 60), laid_by(1, 80)])
  )
  expect restored(before, after).into_list() == [(1, laid_by(1, 60))]
  expect overturned(before, after).is_empty()
}

test "a conclusion that was never overturned doesn't stand again, however it's revised" {
  before = DatedRecord(record_of(column, [coin(2, 70)], [laid_by(1, 80)]))
  expect restored(before, DatedRecord(record_of(column, [coin(2, 40)], [laid_by(1, 60)])))
    .is_empty()
}

test "comparing the other way round gives the same layers and reasons" (a: Sketch, b: Sketch) {
  expect gaps_by_layer(a.record(), b.record()) == gaps_by_layer(b.record(), a.record())
}

test "a conclusion that only stands because it was revised doesn't stand again" {
  before = DatedRecord(record_of(column, [coin(2, 70)], [laid_by(1, 60)]))
  after = DatedRecord(record_of(column, [coin(2, each(40, 70))], [laid_by(1, 80)]))
  expect restored(before, after).is_empty()
}

// 300 layers, each lying on the next, apart from those whose step is `missing`.
fn deep_site(finds: [Find], missing: [Int] = []) -> Record {
  pairs = List.filled_by(299, i => (i + 1, i + 2))
  Record {
    ..record_of(pairs, finds),
    sequence: sequence_of(pairs.filter(pair => not missing.has(pair.0))),
  }
}

// Every search builds lists, so the memory that's taken measures the work, on any machine.
fn expect_quick_comparison(a: Record, b: Record) {
  (first, second) = (DatedRecord(a), DatedRecord(b))
  to_date = sim.bytes_allocated(() => { _ = (DatedRecord(a), DatedRecord(b)) })
  to_compare = sim.bytes_allocated(() => {
    expect wording.in_brief(date_changes(first, second), first, second).size >= 100
  })

  expect to_compare < 10 * to_date
}

test "a find that's moved and redated doesn't have the site searched again for every layer" {
  expect_quick_comparison(deep_site([coin(300, 100)]), deep_site([coin(299, 200)]))
}

test "whatever moves the dates, comparing takes little more work than dating" {
  find = coin(each(300, 280), each(100, 200), is_intrusive: each(false, true))
  missing = each<List<Int>>([150], [100, 200], [50, 100, 150, 200, 250, 290])
  (whole, broken) = (deep_site([coin(290, 100)]), deep_site([find], missing))
  expect_quick_comparison(whole, broken)
  expect_quick_comparison(broken, whole)
}

// A hoard of 60 coins, one in each of the deepest layers.
fn hoard(is_intrusive: Bool) -> List<Find> {
  List.filled_by(60, i => coin(300 - i, 400 - i, is_intrusive: is_intrusive))
}

test "however a hoard is lost, comparing takes little more work than dating" {
  after = each(
    deep_site(hoard(is_intrusive: true)),
    deep_site([]),
    deep_site(hoard(is_intrusive: false), missing: [200]),
    deep_site(List.filled_by(60, i => coin(1 + i, 100))),
  )
  expect_quick_comparison(deep_site(hoard(is_intrusive: false)), after)
}

test "one find that's written off doesn't have the site searched again for every other" {
  others = List.filled_by(299, i => coin(i + 1, 399 - i))
  expect_quick_comparison(deep_site(others + [coin(300, 400)]), deep_site(others))
}
