// An excavation's record: its layers, their sequence, their finds, and what's been concluded. The
// team works on one, and each edition is a copy of it.
import ./excavation { Note, Title }
import ./sequence { LayerNumber, Sequence }
import ./year { Year }

pub table LayerKind | title: Str {
  deposit           | "Deposit"
  surface           | "Floor or surface"
  structure         | "Wall or structure"
  cut               | "Cut"
  fill              | "Fill"
  natural           | "Natural ground"
}

pub data Layer { title: Title, kind: LayerKind = :deposit, description: Note = "" }

// Says each way in which a layer differs from an earlier version of it.
pub fn Layer.edits_since(self, earlier: Layer) -> Text {
  Layer { title, kind, description } = earlier  // A new field won't compile until it's listed here.
  var edits = List<Text>()
  if @title != title { edits.push("renamed from “{title}”") }
  if @kind != kind { edits.push(reclassified(kind.title, @kind.title)) }
  if @description != description { edits.push("described anew") }
  edits.join(", ")
}

fn reclassified(was: Str, now: Str) -> Text {
  "reclassified from {was.lower_ascii()} to {now.lower_ascii()}"
}

pub table FindKind | title: Str {
  coin             | "Coin"
  pottery          | "Pottery"
  metalwork        | "Metalwork"
  glass            | "Glass"
  timber           | "Timber"
  other            | "Other"
}

// `year` is the earliest in which it could have been made. An intrusive find is one that slipped in
// after its layer was laid down, as down a burrow.
pub data Find {
  title: Title,
  kind: FindKind = :coin,
  layer: LayerNumber,
  year: Year,
  is_intrusive: Bool = false,
  note: Note = "",
}

pub fn Find.in_full(self) -> Text {
  "{@title} ({@year}), {if @is_intrusive { "intrusive in" } else { "in" }} layer {@layer}"
}

// Says each way in which a find differs, as in "redated from AD 69 to AD 161".
pub fn Find.edits_since(self, earlier: Find) -> Text {
  Find { title, kind, layer, year, is_intrusive, note } = earlier
  var edits = List<Text>()
  if @title != title { edits.push("renamed from “{title}”") }
  if @kind != kind { edits.push(reclassified(kind.title, @kind.title)) }
  if @year != year { edits.push("redated from {year} to {@year}") }
  if @layer != layer { edits.push("moved from layer {layer} to {@layer}") }
  if @is_intrusive != is_intrusive {
    edits.push(if @is_intrusive { "marked as intrusive" } else { "no longer marked as intrusive" })
  }

  if @note != note { edits.push("note changed") }
  edits.join(", ")
}

pub type Statement = Text
  where not it.is_blank() and it.char_count() <= 500, "Enter a conclusion of up to 500 characters."

// A statement that can only be true if `layer` had been laid down by `by_year`.
pub data Conclusion { statement: Statement, layer: LayerNumber, by_year: Year }

pub fn Conclusion.in_full(self) -> Text { "“{@statement}” (layer {@layer} by {@by_year})" }

// Finds and conclusions are by number.
pub data Record {
  layers: Map<LayerNumber, Layer> = Map(),
  sequence: Sequence = Sequence {},
  finds: Map<Int, Find> = Map(),
  conclusions: Map<Int, Conclusion> = Map(),
}

// The layers that a relation, a correlation, a find or a conclusion refers to.
// Some may come twice.
pub fn Record.layers_in_use(self) -> List<LayerNumber> {
  claim every layer: LayerNumber {
    result.has(layer)
      == ((any other: LayerNumber {
        @sequence.is_step(layer, other) or @sequence.is_step(other, layer)
      })
        or (any _, find in @finds { find.layer == layer })
        or any _, conclusion in @conclusions { conclusion.layer == layer })
  }

  @sequence.layers()
    + @finds.values().map(find => find.layer)
    + @conclusions.values().map(conclusion => conclusion.layer)
}

// Returns a layer that's referred to but isn't in the record, if there is one.
pub fn Record.missing_layer(self) -> LayerNumber? {
  claim (result is none) == @is_whole()

  @layers_in_use().first_where(number => not @layers.has(number))
}

pub spec fn Record.is_whole(self) -> Bool {
  has_related = every upper: LayerNumber {
    every lower: LayerNumber {
      if @sequence.is_step(upper, lower) { @layers.has(upper) and @layers.has(lower) }
    }
  }

  has_related
    and (every _, find in @finds { @layers.has(find.layer) })
    and (every _, conclusion in @conclusions { @layers.has(conclusion.layer) })
}

// What every record that's saved has to be, whether it's being worked on or published.
pub spec fn Record.is_sound(self) -> Bool { @is_whole() and @sequence.has_no_loop() }
