import ../../share/record { Sketch }
import ../../share/sequence { either_way, in_or_beneath, sequence_of }

const layers: List<LayerNumber> = [1, 2, 3, 4, 5, 6, 7]

fn drawn(sketch: Sketch) -> Matrix {
  arrange(layers, sequence_of(sketch.relations(), same: sketch.correlations()))
}

test "each layer is drawn higher than those it lies on, inside the picture, and clear of the rest" (
  sketch: Sketch,
) {
  matrix = drawn(sketch)
  expect matrix.boxes.map(box => box.layer) == layers
  for (upper, lower) in sketch.relations() {
    expect matrix.boxes[upper - 1].y + box_height < matrix.boxes[lower - 1].y
  }

  for box in matrix.boxes {
    expect box_width / 2.0 < box.x < matrix.width - box_width / 2.0
    expect 0.0 < box.y < matrix.height - box_height
    expect matrix.boxes.count(other => other.y == box.y and (other.x - box.x).abs() < box_width)
      == 1
  }
}

test "the lines say just what the relations do, and none could be left out" (sketch: Sketch) {
  lines = drawn(sketch).lines.map(line => (Int(line.upper), Int(line.lower)))
  for layer in layers {
    expect in_or_beneath(lines, layer) == in_or_beneath(sketch.relations(), layer)
  }

  for line in lines {
    expect not in_or_beneath(lines.filter(other => other != line), line.0).has(line.1)
  }
}

test "a line runs from the foot of its upper box to the top of its lower one" (sketch: Sketch) {
  matrix = drawn(sketch)
  for line in matrix.lines {
    (upper, lower) = (matrix.boxes[line.upper - 1], matrix.boxes[line.lower - 1])
    expect line.path.starts_with("M{point(upper.x, upper.y + box_height)} ")
    expect line.path.ends_with(" {point(lower.x, lower.y)}")
  }
}

test "a deposit's layers are side by side, with a sign between neighbors and nowhere else" (
  sketch: Sketch,
) {
  (matrix, same) = (drawn(sketch), either_way(sketch.correlations()))
  var expected = List<Sign>()
  for box in matrix.boxes {
    deposit = in_or_beneath(same, box.layer).keys().map(layer => matrix.boxes[layer - 1])
    expect deposit.all(other => other.y == box.y)
    if deposit.all(other => other.x <= box.x) { continue }
    next =
      deposit.first_where(other => other.x == box.x + column_pitch) else panic("it has a neighbor")
    (x, y) = (box.x + column_pitch / 2.0, box.y + box_height / 2.0)
    expected.push(Sign { left: box.layer, right: next.layer, x, y })

    // No line passes between the two.
    expect matrix.lines.all(line => not line.path.contains(" L{point(x, box.y + box_height)}"))
  }

  expect matrix.signs.sorted_by(sign => sign.left) == expected
}

test "a relation that's only implied through a correlation keeps its line" {
  matrix = arrange([1, 2, 3, 4], sequence_of([(1, 2), (3, 4), (1, 4)], same: [(2, 3)]))
  expect matrix.lines.map(line => (line.upper, line.lower)) == [(1, 2), (1, 4), (3, 4)]
}

test "a deposit's layers change places to keep their lines from crossing" {
  boxes = arrange([1, 2, 3, 4], sequence_of([(1, 4), (2, 3)], same: [(1, 2), (3, 4)])).boxes
  expect boxes[0].x == boxes[3].x and boxes[1].x == boxes[2].x
}

test "two columns that are numbered crosswise are untangled" {
  boxes = arrange([1, 2, 3, 4], sequence_of([(1, 4), (2, 3)])).boxes
  expect boxes[0].x == boxes[3].x and boxes[1].x == boxes[2].x
}

expect arrange([], Sequence {}).boxes.is_empty()
