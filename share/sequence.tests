pub type FewLayers = Int where 1 <= it <= 7

// Each pair is an upper layer and then a lower one.
pub fn sequence_of(pairs: [(Int, Int)]) -> Sequence {
  var sequence = Sequence {}
  for (upper, lower) in pairs { sequence.add(upper, lower) }
  sequence
}

// A slow model: the layer and all that's beneath it, found by sweeping until nothing is added.
pub fn in_or_beneath(pairs: [(Int, Int)], top: Int) -> Set<Int> {
  var found = Set.of([top])
  for _ in pairs {
    for (upper, lower) in pairs {
      if found.has(upper) { found.add(lower) }
    }
  }

  found
}

test "the shortest chain is the one that's given" {
  sequence = sequence_of([(1, 2), (2, 3), (3, 4), (1, 5), (5, 4)])
  expect sequence.chain_between(1, 4) == [1, 5, 4]
  expect sequence.chain_between(4, 1) is none and sequence.chain_between(5, 3) is none
}

test "a loop is spelled out, from the new relation round to where it began" {
  earlier = sequence_of([(1, 2), (2, 3)])
  expect sequence_of([(1, 2), (2, 3), (3, 1)]).new_loop(earlier) == [3, 1, 2, 3]
  expect sequence_of([(1, 2), (2, 3), (2, 2)]).new_loop(earlier) == [2, 2]
  expect sequence_of([(1, 2), (2, 3), (1, 3)]).new_loop(earlier) is none
}

test "loops are found just where the slow model finds them" (few: List<(FewLayers, FewLayers)>) {
  pairs = few.map(pair => (Int(pair.0), Int(pair.1)))
  has_loop = pairs.any(((upper, lower)) => in_or_beneath(pairs, lower).has(upper))
  expect (sequence_of(pairs).new_loop(Sequence {}) is not none) == has_loop
}

test "removing a relation leaves no trace of it" {
  var sequence = sequence_of([(1, 2), (2, 3)])
  sequence.remove(2, 3)
  expect sequence == sequence_of([(1, 2)])
}
