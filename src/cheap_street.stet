// An invented excavation in a town that the Romans founded, at three stages of its study.
import ../share/excavation { Site }
import ../share/record { Conclusion, Find, FindKind, Layer, LayerKind, Record }
import ../share/year { Year }
import ./state { EditionNote }

pub const code = "SAMPLE"

pub const site = Site {
  name: "Cheap Street",
  summary: "An invented excavation, to show how this works. Beneath a Victorian warehouse lie a Roman street, a shop that burned down, and a town house with a mosaic.",
}

// Each has its number, kind and title, and the layers that it lies on.
const layers: List<(Int, LayerKind, Text, List<Int>)> = [
  (101, :deposit, "Warehouse rubble", [102, 104]),
  (102, :fill, "Cesspit fill", [103]),
  (103, :cut, "Cesspit", [107]),
  (104, :deposit, "Garden soil", [105]),
  (105, :surface, "Cobbled yard", [107]),
  (107, :deposit, "Dark earth", [108, 111, 114]),
  (108, :surface, "Dolphin mosaic", [109]),
  (109, :deposit, "Mortar bedding", [110]),
  (110, :structure, "Town house wall", [116]),
  (111, :surface, "Upper street gravel", [112]),
  (112, :fill, "Silt in the drain", [113]),
  (113, :cut, "Roadside drain", [119]),
  (114, :fill, "Well backfill", [115]),
  (115, :structure, "Oak-lined well", [116]),
  (116, :deposit, "Levelling dump", [117]),
  (117, :deposit, "Burnt debris", [118]),
  (118, :surface, "Shop's clay floor", [120]),
  (119, :surface, "First street gravel", [120]),
  (120, :deposit, "Buried turf", [121]),
  (121, :natural, "Brickearth", []),
]

// Each has its layer, kind, title and year. They're numbered from 1.
const first_finds: List<(Int, FindKind, Text, Int)> = [
  (101, :coin, "Penny of Victoria", 1860),
  (102, :other, "Clay pipe bowl", 1660),
  (104, :pottery, "Green-glazed jug", 1240),
  (107, :coin, "Nummus of Valens", 364),
  (107, :pottery, "Samian cup", 70),
  (109, :pottery, "Black-burnished jar", 120),
  (111, :coin, "Nummus of Constantine", 330),
  (112, :glass, "Square bottle", 70),
  (115, :timber, "Oak plank with bark", 104),
  (116, :coin, "As of Vespasian", 71),
  (118, :coin, "As of Claudius", 41),
  (118, :coin, "Dupondius of Domitian", 81),
  (119, :timber, "Oak kerb", 47),
  (120, :coin, "Iron Age potin", -100),
]

// Each has its layer, the year that it needs, and its words.
const conclusions: List<(Int, Int, Text)> = [
  (117, 61, "The shop burned down in Boudica's revolt."),
  (108, 138, "The dolphin mosaic was laid in Hadrian's reign."),
  (115, 117, "The well was dug under Trajan."),
  (110, 96, "The town house was built under the Flavian emperors."),
  (119, 50, "The street was laid out within a few years of the conquest."),
]

// Each record, with its note to readers.
pub fn editions() -> List<(Record, EditionNote)> {
  [
    (first_edition(), "The interim report, from the first season's finds."),
    (
      second_edition(),
      "We lifted the mosaic, and found a third-century coin in its bedding. The coin of Domitian under the burnt debris turned out to have come down a burrow.",
    ),
  ]
}

fn first_edition() -> Record {
  var record = Record {}
  for (number, kind, title, below) in layers {
    record.layers[number] = Layer { title, kind }
    for lower in below { record.sequence.add(number, lower) }
  }

  record.layers[108].description = "Two dolphins round a wine cup, in red, black and white tesserae. It was unbroken, so it seals all that's beneath it."
  record.layers[117].description = "Scorched daub and charcoal, up to 40 cm thick."
  for (layer, kind, title, year) in first_finds { add_find(edit record, layer, kind, title, year) }
  for index, (layer, year, statement) in conclusions {
    record.conclusions[index + 1] = Conclusion { statement, layer, by_year: Year { number: year } }
  }

  record
}

fn second_edition() -> Record {
  var record = first_edition()
  add_find(edit record, 109, :coin, "Radiate of Tetricus", 271)
  record.finds[15].note = "Pressed into the mortar while it was wet."
  record.finds[12].is_intrusive = true
  record.finds[12].note = "The section drawing shows it at the bottom of an animal burrow."
  record.finds[8].year = Year { number: 150 }
  record.finds[8].note = "The mark on its base is that of a later workshop."
  record
}

pub fn working_record() -> Record {
  var record = second_edition()
  add_find(edit record, 116, :coin, "Sestertius of Hadrian", 125)
  record.finds[16].note = "Only legible once it had been cleaned."
  record.layers[122] = Layer { title: "Wheel ruts", kind: :cut }
  record.sequence.add(122, 111)
  record.sequence.add(107, 122)
  record
}

fn add_find(edit record: Record, layer: Int, kind: FindKind, title: Str, year: Int) {
  record.finds[record.finds.size + 1] = Find { title, kind, layer, year: Year { number: year } }
}
