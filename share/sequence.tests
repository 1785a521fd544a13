pub type FewLayers = Int where 1 <= it <= 7

// Each pair is an upper layer and then a lower one, and each of `same` is a correlation.
pub fn sequence_of(pairs: [(Int, Int)], same: [(Int, Int)] = []) -> Sequence {
  var sequence = Sequence {}
  for (upper, lower) in pairs { sequence.add(upper, lower) }
  for (layer, other) in same { sequence.correlate(layer, other) }
  sequence
}

// A slow model: the layer and all that's beneath it, found by sweeping until nothing is added.
pub fn in_or_beneath(pairs: [(Int, Int)], top: Int) -> Set<Int> {
  var found = Set.of([top]), known = 0
  while known < found.size {
    known = found.size
    for (upper, lower) in pairs {
      if found.has(upper) { found.add(lower) }
    }
  }

  found
}

// For the slow model, a correlation leads from each of its layers to the other.
pub fn either_way(same: [(Int, Int)]) -> List<(Int, Int)> {
  same + same.map(pair => (pair.1, pair.0))
}

// A slow model: no deposit lies above itself, and no layer is correlated with itself.
pub fn is_in_order(pairs: [(Int, Int)], same: [(Int, Int)]) -> Bool {
  same.all(pair => pair.0 != pair.1)
    and pairs.all(((upper, lower)) => not in_or_beneath(pairs + either_way(same), lower).has(upper))
}

pub fn widened(few: [(FewLayers, FewLayers)]) -> List<(Int, Int)> {
  few.map(pair => (Int(pair.0), Int(pair.1)))
}

test "the shortest chain is the one that's given" {
  sequence = sequence_of([(1, 2), (2, 3), (3, 4), (1, 5), (5, 4)])
  expect sequence.chain_between(1, 4) == [1, 5, 4]
  expect sequence.chain_between(4, 1) is none and sequence.chain_between(5, 3) is none
}

test "a loop is spelled out, from the new relation round to where it began" {
  earlier = sequence_of([(1, 2), (2, 3)])
  expect sequence_of([(1, 2), (2, 3), (3, 1)]).new_loop(earlier) == [3, 1, 2, 3]
  expect sequence_of([(1, 2), (2, 3), (2, 2)]).new_loop(earlier) == [2, 2]
  expect sequence_of([(1, 2), (2, 3), (1, 3)]).new_loop(earlier) is none
}

test "loops are found just where the slow model finds them" (few: List<(FewLayers, FewLayers)>) {
  pairs = widened(few)
  has_loop = pairs.any(((upper, lower)) => in_or_beneath(pairs, lower).has(upper))
  expect (sequence_of(pairs).new_loop(Sequence {}) is not none) == has_loop
}

test "removing a relation leaves no trace of it" {
  var sequence = sequence_of([(1, 2), (2, 3)])
  sequence.remove(2, 3)
  expect sequence == sequence_of([(1, 2)])
}

test "a chain takes as few correlations as it can, even if it's longer for that" {
  same = [(5, 4), (6, 7), (7, 8), (8, 9), (10, 9)]
  sequence = sequence_of([(1, 2), (2, 3), (3, 4), (1, 5)], same: same + [(6, 10)])
  expect sequence.chain_between(1, 4) == [1, 2, 3, 4] and sequence.chain_between(3, 5) == [3, 4, 5]
  expect sequence.chain_between(6, 9) == [6, 10, 9] and sequence.chain_between(5, 1) is none
}

test "a chain only has a correlation if relations alone don't lead there" (
  few: List<(FewLayers, FewLayers)>,
  same: List<(FewLayers, FewLayers)>,
  top: FewLayers,
) {
  sequence = sequence_of(widened(few), same: widened(same))
  for bottom in in_or_beneath(widened(few), top) {
    expect sequence.chain_between(top, bottom)
      == sequence_of(widened(few)).chain_between(top, bottom)
  }
}

test "a ring of correlations is one deposit, and no loop" {
  sequence = sequence_of([(1, 2), (3, 5)], same: [(2, 3), (3, 4), (4, 2)])
  expect sequence.new_loop(Sequence {}) is none
  expect sequence.deposit_of(4) == Set.of([2, 3, 4]) and sequence.deposit_of(1) == Set.of([1])
}

test "each relation or correlation is refused just where the slow model refuses it" (
  links: List<(FewLayers, FewLayers, Bool)>,
) {
  var pairs = List<(Int, Int)>(), same = List<(Int, Int)>()
  for (a, b, is_correlation) in links {
    earlier = sequence_of(pairs, same: same)
    if is_correlation { same.push((a, b)) } else { pairs.push((a, b)) }
    (proposed, is_allowed) = (sequence_of(pairs, same: same), is_in_order(pairs, same))
    expect (proposed.new_loop(earlier) is none) == is_allowed
    expect (proposed.new_loop(Sequence {}) is none) == is_allowed
    if not is_allowed {
      _ = if is_correlation { same.pop() } else { pairs.pop() }
    }
  }
}

test "a withdrawal removes just that correlation, whichever way round, and leaves no trace" (
  few: List<(FewLayers, FewLayers)>,
  chosen: (FewLayers, FewLayers),
) {
  others = widened(few).filter(pair => not either_way(widened([chosen])).has(pair))
  var sequence = sequence_of([(1, 2)], same: others)
  sequence.correlate(chosen.0, chosen.1)
  expect sequence.is_correlated(chosen.1, chosen.0)
  sequence.uncorrelate(chosen.1, chosen.0)
  expect sequence == sequence_of([(1, 2)], same: others)
}
