import ../../share/record { Sketch }
import ../../share/sequence { in_or_beneath, sequence_of }

const layers: List<LayerNumber> = [1, 2, 3, 4, 5, 6, 7]

fn drawn(sketch: Sketch) -> Matrix { arrange(layers, sequence_of(sketch.relations())) }

test "each layer is drawn higher than those it lies on, inside the picture, and clear of the rest" (
  sketch: Sketch,
) {
  matrix = drawn(sketch)
  expect matrix.boxes.map(box => box.layer) == layers
  for (upper, lower) in sketch.relations() {
    expect matrix.boxes[upper - 1].y + box_height < matrix.boxes[lower - 1].y
  }

  for box in matrix.boxes {
    expect box_width / 2.0 < box.x < matrix.width - box_width / 2.0
    expect 0.0 < box.y < matrix.height - box_height
    expect matrix.boxes.count(other => other.y == box.y and (other.x - box.x).abs() < box_width)
      == 1
  }
}

test "the lines say just what the relations do, and none could be left out" (sketch: Sketch) {
  lines = drawn(sketch).lines.map(line => (Int(line.upper), Int(line.lower)))
  for layer in layers {
    expect in_or_beneath(lines, layer) == in_or_beneath(sketch.relations(), layer)
  }

  for line in lines {
    expect not in_or_beneath(lines.filter(other => other != line), line.0).has(line.1)
  }
}

test "a line runs from the foot of its upper box to the top of its lower one" (sketch: Sketch) {
  matrix = drawn(sketch)
  for line in matrix.lines {
    (upper, lower) = (matrix.boxes[line.upper - 1], matrix.boxes[line.lower - 1])
    expect line.path.starts_with("M{point(upper.x, upper.y + box_height)} ")
    expect line.path.ends_with(" {point(lower.x, lower.y)}")
  }
}

test "two columns that are numbered crosswise are untangled" {
  boxes = arrange([1, 2, 3, 4], sequence_of([(1, 4), (2, 3)])).boxes
  expect boxes[0].x == boxes[3].x and boxes[1].x == boxes[2].x
}

expect arrange([], Sequence {}).boxes.is_empty()
