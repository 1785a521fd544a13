// Draws the sequence, with each layer's date and the chosen layer's chain of evidence.
import extra/zoomable { Zoom, Zoomable }
import ../../share/changes { DateChange }
import ../../share/dating { DatedRecord }
import ../../share/sequence { Chain, LayerNumber, Sequence }
import ./matrix_frame { Frame }
import ./matrix_layout { Line, Placed, Sign, box_height, box_width }
import ./parts { date_text }

// What a box shows. `age` runs from 0 for the latest date to 1 for the earliest.
data Face {
  title: Text,
  date: Text,
  age: F64?,
  has_risen: Bool?,
  holds_evidence: Bool,
  is_overturned: Bool,
}

pub view Matrix(
  dated: DatedRecord,
  changes: List<DateChange>,
  selected: LayerNumber?,
  on.select: LayerNumber,
) {
  live numbers = dated.record.layers.keys()
  live sequence = dated.record.sequence
  live matrix = matrix_layout.arrange(@numbers, @sequence)
  live faces = faces_of(dated, changes)
  live chain: Chain = if selected is some(layer) {
    dated.dates.get(layer)?.chain else []
  } else {
    []
  }

  live lit = lines_along(@chain, @sequence, @matrix.lines)
  live lit_signs = signs_along(@chain, @matrix.boxes, @matrix.signs)
  live frame = Frame(@matrix)
  var zoom = if @matrix.boxes.min_by(box => box.y.to_int() else 0) is some(top) {
    @frame.zoomed_to(top)
  } else {
    Zoom()
  }

  var pressed: LayerNumber? = none

  // Brings the chosen layer into view, since a link may have chosen one that's far away, and on a
  // small screen its panel covers the foot of the window. A narrow matrix keeps its zoom if the box
  // itself was pressed.
  task show_selected {
    restart on selected

    placed = copy (@matrix.boxes.first_where(box => selected == box.layer) else return)
    is_in_frame = @pressed.take() == selected
    if @frame.is_square or not is_in_frame { @zoom = @frame.zoomed_to(placed) }
    await next_draw()
    Window.scroll_into_view("layer-{placed.layer}")
  }

  <Zoomable
    label="Sequence of layers"
    zoom={edit @zoom}
    most={max(4.0, 3.0 * @frame.legible_scale())}
  >
    <svg
      class="matrix"
      style.max-width="{@frame.width * 1.08}px"
      viewBox="{@frame.left} 0 {@frame.width} {@frame.height}"
    >
      for line in @matrix.lines key (line.upper, line.lower) {
        <path
          class="relation"
          class.in-chain={@lit.has((line.upper, line.lower))}
          d={line.path}
          aria-label="{line.upper} lies on {line.lower}"
        />
      }
      for sign in @matrix.signs {
        <text
          class="equals"
          class.in-chain={@lit_signs.has(sign.left)}
          x={sign.x}
          y={sign.y}
          role="img"
          aria-label="{sign.left} is the same as {sign.right}"
        >
          "="
        </text>
      }
      for placed in @matrix.boxes {
        face = @faces.get(placed.layer) else continue
        <LayerBox
          placed={placed}
          face={face}
          is_selected={selected == placed.layer}
          is_in_chain={@chain.has(placed.layer)}
          on.select={
            @pressed = placed.layer
            on.select(placed.layer)
          }
        />
      }
    </svg>
  </Zoomable>
}

view LayerBox(placed: Placed, face: Face, is_selected: Bool, is_in_chain: Bool, on.select) {
  <g
    id="layer-{placed.layer}"
    class="layer"
    class.in-chain={is_in_chain}
    class.undated={face.age is none}
    transform="translate({placed.x - box_width / 2.0} {placed.y})"
    role="button"
    tabindex="0"
    aria-label="Layer {placed.layer}, {face.title}: {face.date}"
    aria-pressed={is_selected}
    on.click={on.select()}
    on.keydown.enter={on.select()}
    on.keydown.space.prevent={on.select()}
  >
    <rect class="paper" width={box_width} height={box_height} rx="6"/>
    if face.age is some(age) {
      <rect
        class="soil"
        width={box_width}
        height={box_height}
        rx="6"
        fill-opacity={0.05 + 0.4 * age}
      />
    }
    <text class="layer-number" x="11" y="19">"{placed.layer}"</text>
    <text class="layer-date" class.moved={face.has_risen is not none} x={box_width - 11.0} y="19">
      if face.has_risen is some(has_risen) {
        if has_risen { "▲ " } else { "▼ " }
      }
      {face.date}
    </text>
    <text class="layer-title" x="11" y="36">{shortened(face.title)}</text>
    if face.holds_evidence {
      <circle class="coin" cx="0" cy={box_height / 2.0} r="5.5"/>
    }
    if face.is_overturned {
      <g class="alarm" transform="translate({box_width} 0)">
        <circle r="8"/><text y="4">"!"</text>
      </g>
    }
  </g>
}

pub view MatrixKey() {
  <ul class="matrix-key">
    <li><span class="key-soil"></span>"Browner is earlier"</li>
    <li><span class="key-coin"></span>"Holds the find that dates it"</li>
    <li><b>"="</b>"One deposit"</li>
    <li><span class="key-moved">"▲▼"</span>"Date moved later or earlier"</li>
    <li><span class="key-alarm">"!"</span>"Conclusion overturned"</li>
  </ul>
}

fn faces_of(dated: DatedRecord, changes: [DateChange]) -> Map<LayerNumber, Face> {
  years = dated.dates.map((_, evidence) => evidence.find.year.number)
  latest_first = Set.of(years.sorted().reversed())
  moved = Map.of(changes, change => (change.layer, change.has_risen))
  fallen =
    dated.record.conclusions.values().filter(it => dating.against(it, dated.dates) is not none)

  var faces = Map<LayerNumber, Face>()
  for number, layer in dated.record.layers {
    year = dated.year_of(number)
    rank = if year is some(known) { latest_first.position(known.number) } else { none }
    faces[number] = Face {
      title: layer.title,
      date: date_text(year),
      age: rank.map(it => F64(it) / F64(max(1, latest_first.size - 1))),
      has_risen: moved.get(number),
      holds_evidence: dated.dates.get(number)?.find.layer == number,
      is_overturned: fallen.any(conclusion => conclusion.layer == number),
    }
  }

  faces
}

// A step of the chain may have no line of its own, if others imply it. Those light up instead.
fn lines_along(chain: Chain, sequence: Sequence, lines: [Line]) -> Set<(LayerNumber, LayerNumber)> {
  var drawn = Sequence {}, lit = Set<(LayerNumber, LayerNumber)>()
  for line in lines { drawn.add(line.upper, line.lower) }
  for (upper, lower) in steps_of(chain) {
    if sequence.is_correlated(upper, lower) { continue }
    if drawn.lies_on(upper, lower) {
      lit.add((upper, lower))
    } else if drawn.chain_between(upper, lower) is some(detour) {
      lit.extend(steps_of(detour))
    }
  }

  lit
}

// A correlation lights each sign between its two layers. A sign goes by the layer on its left.
fn signs_along(chain: Chain, boxes: [Placed], signs: [Sign]) -> Set<LayerNumber> {
  places = Map.of(boxes, box => (box.layer, box))
  var lit = Set<LayerNumber>()
  for (from, to) in steps_of(chain) {
    (a, b) = (places[from], places[to])
    if a.y != b.y { continue }
    for sign in signs {
      if min(a.x, b.x) < sign.x < max(a.x, b.x) and places[sign.left].y == a.y {
        lit.add(sign.left)
      }
    }
  }

  lit
}

fn steps_of(chain: Chain) -> List<(LayerNumber, LayerNumber)> {
  List.filled_by(max(0, chain.size - 1), i => (chain[i], chain[i + 1]))
}

// SVG text doesn't wrap or clip.
fn shortened(title: Str) -> Text {
  if title.size <= 24 { title } else { "{title.first_bytes(22).trim()}…" }
}
