// Arranges a sequence as a Harris matrix: a box for each layer, with every layer drawn higher than
// those that it lies on. As is usual, a relation that other relations already imply gets no line.
// The layers of a deposit stand side by side, and move as one.
import ../../share/sequence { LayerNumber, Sequence }

pub const box_width = 172.0
pub const box_height = 46.0
const row_pitch = 72.0
const column_pitch = 194.0
const margin = 22.0

// `x` is the middle of the box, and `y` its top.
pub data Placed { key layer: LayerNumber, x: F64, y: F64 }

// `path` is for SVG.
pub data Line { upper: LayerNumber, lower: LayerNumber, path: Text }

// The equals sign between two neighbors in a deposit. `x` and `y` are its middle.
pub data Sign { key left: LayerNumber, right: LayerNumber, x: F64, y: F64 }

pub data Matrix {
  width: F64,
  height: F64,
  boxes: List<Placed>,
  lines: List<Line>,
  signs: List<Sign>,
}

// A place in a row. A line that passes through a row has one too, so it never runs behind a box.
// `neighbors` are the slots that it's joined to, in the rows above and below.
data Slot { row: Int, is_box: Bool, x: F64 = 0.0, neighbors: List<Size> = [] }

// Slots that nothing may come between: those of a deposit, or else just one.
type Block = List<Size>

// The slots that a line runs through, from the top down.
data Route { upper: LayerNumber, lower: LayerNumber, slots: List<Size> }

// For each layer, those that it lies on.
type Below = Map<LayerNumber, List<LayerNumber>>

pub fn arrange(layers: [LayerNumber], sequence: Sequence) -> Matrix {
  numbers = layers.sorted()
  (below, deposits) = (below_each(numbers, sequence), sequence.deposits())
  rows = rows_by_deposit(numbers, sequence, deposits)

  // The first slots are the layers', in order.
  var slots = numbers.map(layer => Slot { row: rows[layer], is_box: true })
  var routes = List<Route>()
  for upper, lowers in below {
    for lower in lowers {
      if is_implied(upper, lower, below, rows) { continue }
      ends = (below.position(upper) else never, below.position(lower) else never)
      routes.push(Route { upper, lower, slots: join(edit slots, ends.0, ends.1) })
    }
  }

  spread(
    edit slots,
    deposits.map(deposit => deposit.map(layer => below.position(layer) else never)),
  )
  width = center(edit slots)
  boxes = List.filled_by(numbers.size, i => Placed {
    layer: numbers[i],
    x: slots[i].x,
    y: top_of(slots[i].row),
  })

  Matrix {
    width,
    height: top_of(rows.values().max() else 0) + box_height + margin,
    boxes,
    lines: routes.map(route => Line {
      upper: route.upper,
      lower: route.lower,
      path: path_through(route.slots, slots),
    }),
    signs: deposits.flat_map(deposit => {
      signs_between(deposit.map(layer => boxes[below.position(layer) else never]))
    }),
  }
}

fn below_each(layers: [LayerNumber], sequence: Sequence) -> Below {
  var below: Below = Map.of(layers, layer => (layer, List<LayerNumber>()))
  for (upper, lower) in sequence.relations().sorted() { below[upper].push(lower) }
  below
}

// A deposit's first layer takes on the relations of them all, and the others get its row.
fn rows_by_deposit(
  layers: [LayerNumber],
  sequence: Sequence,
  deposits: [List<LayerNumber>],
) -> Map<LayerNumber, Int> {
  var first = Map.of(layers, layer => (layer, layer)), merged = Sequence {}
  for deposit in deposits {
    for layer in deposit { first[layer] = deposit[0] }
  }

  for (upper, lower) in sequence.relations() { merged.add(first[upper], first[lower]) }
  rows = rows_of(below_each(layers, merged), merged)
  Map.of(layers, layer => (layer, rows[first[layer]]))
}

// Each layer goes one row under the lowest that lies on it. One that nothing covers sinks to just
// above what it lies on, which keeps its lines short.
fn rows_of(below: Below, sequence: Sequence) -> Map<LayerNumber, Int> {
  var rows = Map.of(below.keys(), layer => (layer, 0))
  var waiting_for = Map.of(below.keys(), layer => (layer, sequence.directly_above(layer).size))
  uncovered = below.keys().filter(layer => waiting_for[layer] == 0)
  var ready = copy uncovered
  while ready.pop() is some(upper) {
    for lower in below[upper] {
      rows[lower] = max(rows[lower], rows[upper] + 1)
      waiting_for[lower] -= 1
      if waiting_for[lower] == 0 { ready.push(lower) }
    }
  }

  for layer in uncovered {
    rows[layer] = (below[layer].map(lower => rows[lower]).min() else 1) - 1
  }

  rows
}

// Whether there's a longer way down from `upper` to `lower`.
fn is_implied(
  upper: LayerNumber,
  lower: LayerNumber,
  below: Below,
  rows: Map<LayerNumber, Int>,
) -> Bool {
  var seen = Set<LayerNumber>(), to_visit = below[upper].filter(layer => layer != lower)
  while to_visit.pop() is some(layer) {
    if layer == lower { return true }
    if rows[layer] < rows[lower] and seen.add(layer) { to_visit.extend(below[layer]) }
  }

  false
}

// Joins two slots, through a new one in each row between them, and returns the whole route.
fn join(edit slots: List<Slot>, top: Size, bottom: Size) -> List<Size> {
  var route: List<Size> = [top]
  (first_row, last_row) = (slots[top].row + 1, slots[bottom].row - 1)
  for row in first_row..=last_row {
    route.push(slots.size)
    slots.push(Slot { row, is_box: false })
  }

  route.push(bottom)
  for i in 1..route.size {
    slots[route[i - 1]].neighbors.push(route[i])
    slots[route[i]].neighbors.push(route[i - 1])
  }

  route
}

// Sweeps up and down, moving each slot toward its neighbors in the row just done. That untangles
// most lines, and straightens them.
fn spread(edit slots: List<Slot>, deposits: [Block]) {
  var rows = List.filled((slots.map(slot => slot.row).max() else 0) + 1, List<Block>())
  for deposit in deposits { rows[slots[deposit[0]].row].push(deposit) }
  in_deposits = Set.of(deposits.flat_map(deposit => deposit))
  for index, slot in slots {
    if not in_deposits.has(index) { rows[slot.row].push([index]) }
  }

  for row in rows { place(edit slots, row, pulled_from: -1) }
  for _ in 0..4 {
    for row in reverse rows { place(edit slots, row, pulled_from: 1) }
    for row in rows { place(edit slots, row, pulled_from: -1) }
  }
}

// `pulled_from` is -1 for the row above, and 1 for the row below.
fn place(edit slots: List<Slot>, row: [Block], pulled_from: Int) {
  // A block's slots wish to be just a column apart, so the pushing below never parts them.
  var wishes = List<(F64, Size)>()
  for block in in_wished_order(row.map(block => wish_of(slots, block, pulled_from))) {
    start = snapped(block.x - F64(block.slots.size - 1) * column_pitch / 2.0)
    for i, index in block.slots { wishes.push((start + F64(i) * column_pitch, index)) }
  }

  room = List.filled_by(
    max(0, wishes.size - 1),
    i => room_between(slots[wishes[i].1], slots[wishes[i + 1].1]),
  )

  // Pushing crowded slots right, or left, keeps them apart, and so does the mean of the two.
  var right = wishes.map(wish => wish.0), left = copy right
  for i, gap in room { right[i + 1] = max(right[i + 1], right[i] + gap) }
  for i, gap in reverse room { left[i] = min(left[i], left[i + 1] - gap) }
  for i, wish in wishes { slots[wish.1].x = snapped((right[i] + left[i]) / 2.0) }
}

// Where the middle of a block wishes to be, and where it was. Its slots are from left to right.
data Wish { slots: Block, x: F64, was: F64 }

fn wish_of(slots: [Slot], block: Block, pulled_from: Int) -> Wish {
  alone = block.map(index => Wish {
    slots: [index],
    x: wished_x(slots, index, pulled_from),
    was: slots[index].x,
  })

  if alone.size == 1 { return alone[0] }
  Wish {
    slots: in_wished_order(alone).flat_map(wish => wish.slots),
    x: alone.map(wish => wish.x).sum() / F64(alone.size),
    was: alone.map(wish => wish.was).sum() / F64(alone.size),
  }
}

// Those that want the same place stay in the order that they had.
fn in_wished_order(take wishes: List<Wish>) -> List<Wish> {
  wishes.sort_with((a, b) => a.x < b.x or (a.x == b.x and a.was < b.was))
  wishes
}

fn wished_x(slots: [Slot], index: Size, pulled_from: Int) -> F64 {
  slot = slots[index]
  pulls = slot.neighbors.filter(other => slots[other].row == slot.row + pulled_from)
  if pulls.is_empty() { slot.x } else { pulls.map(other => slots[other].x).sum() / F64(pulls.size) }
}

fn room_between(a: Slot, b: Slot) -> F64 {
  if a.is_box or b.is_box { column_pitch } else { column_pitch / 2.0 }
}

// Keeping to half columns makes the boxes line up.
fn snapped(x: F64) -> F64 {
  (x / (column_pitch / 2.0) + 0.5).floor() * (column_pitch / 2.0)
}

// Moves the slots into the middle of the picture, and returns its width.
fn center(edit slots: List<Slot>) -> F64 {
  var left = slots.first()?.x else 0.0, right = left
  for slot in slots {
    left = min(left, slot.x - column_pitch / 2.0)
    right = max(right, slot.x + column_pitch / 2.0)
  }

  width = right - left + margin
  for edit slot in slots { slot.x += (width - left - right) / 2.0 }
  width
}

fn signs_between(take boxes: List<Placed>) -> List<Sign> {
  boxes.sort_with((a, b) => a.x < b.x)
  List.filled_by(boxes.size - 1, i => Sign {
    left: boxes[i].layer,
    right: boxes[i + 1].layer,
    x: (boxes[i].x + boxes[i + 1].x) / 2.0,
    y: boxes[i].y + box_height / 2.0,
  })
}

fn top_of(row: Int) -> F64 { margin + F64(row) * row_pitch }

// Curves are used in place of the usual right angles, whose shared crossbars can seem to join
// layers that aren't related.
fn path_through(route: [Size], slots: [Slot]) -> Text {
  var path = ""
  for i in 1..route.size {
    (from, to) = (slots[route[i - 1]], slots[route[i]])
    (start, end) = (top_of(from.row) + box_height, top_of(to.row))
    middle = (start + end) / 2.0
    path.add("{if i == 1 { "M" } else { " L" }}{point(from.x, start)}")
    path.add(" C{point(from.x, middle)} {point(to.x, middle)} {point(to.x, end)}")
  }

  path
}

fn point(x: F64, y: F64) -> Text { "{x.to_fixed(1)},{y.to_fixed(1)}" }
