// Every layer with its date, to search, sort or download.
import browser
import csv
import fields
import icons { Icon }
import extra/data_table { DataTable }
import ../../share/dating { DatedRecord }
import ../../share/sequence { LayerNumber, Sequence }
import ./parts { LayerLink, date_text, layer_name }

// `name` is what its cell shows. The date is sorted as a number, and searched as words.
data LayerRow {
  number: LayerNumber,
  title: Text,
  name: Text,
  kind: Text,
  year: Int?,
  date: Text,
  evidence: Text,
  same_as: Text,
}

LayerRow is fields.Fields

// `name` is for the file that's downloaded.
pub view LayersSection(dated: DatedRecord, name: Str) {
  live rows = rows_of(dated)
  live columns = [
    data_table.column("name", "Layer"),
    data_table.column("kind", "Kind", filter: true),
    data_table.column("year", "No earlier than", also_shows: ["date"]),
    data_table.column("evidence", "Evidence", sortable: false, cell_class: "wrap"),
    data_table.column("same_as", "Same as", sortable: false, cell_class: "wrap"),
  ]
  live table = data_table.table(@rows, row => "{row.number}", @columns, default_sort: "name")

  <DataTable table={@table} label="Layers" empty="No layers have been recorded.">
    view cell(row, field) {
      match field {
        "name" => <LayerLink record={dated.record} number={row.number}/>
        "year" => "{row.date}"
        else => "{@table.cell_text(row, field)}"
      }
    }
    view buttons() {
      <button on.click={Files.download(File([sheet_of(@rows)], "{name}.csv"))}>
        <Icon name={icons.download}/>"Download"
      </button>
    }
  </DataTable>
}

fn rows_of(dated: DatedRecord) -> List<LayerRow> {
  same_as = others_in_deposits(dated.record.sequence)
  rows = dated.record.layers.map((number, layer) => LayerRow {
    number,
    title: layer.title,
    name: layer_name(dated.record, number),
    kind: layer.kind.title,
    year: dated.year_of(number)?.number,
    date: date_text(dated.year_of(number)),
    evidence: if dated.dates.get(number) is some(it) {
      "Find {it.find_number}, {it.find.title}, in layer {it.find.layer}"
    } else {
      ""
    },
    same_as: same_as.get(number) else "",
  })

  rows.sorted_by(row => row.number)
}

// For each layer that's correlated, the other numbers of its deposit.
fn others_in_deposits(sequence: Sequence) -> Map<LayerNumber, Text> {
  var listed = Map<LayerNumber, Text>()
  for deposit in sequence.deposits() {
    for layer in deposit {
      listed[layer] = in_words(deposit.filter(other => other != layer))
    }
  }

  listed
}

// With only a comma between them, a spreadsheet could take two numbers for one.
fn in_words(numbers: [LayerNumber]) -> Text {
  (texts, last) = (numbers.map(number => "{number}"), numbers.size - 1)
  if last == 0 { texts[0] } else { "{texts[..last].join(", ")} and {texts[last]}" }
}

// Excel needs the byte-order mark to read letters that aren't ASCII.
fn sheet_of(rows: [LayerRow]) -> Text {
  var sheet = csv.Writer.for_people(',', [:general, :words, :words, :words, :words, :words])
  sheet.write_row(["Layer", "Title", "Kind", "No earlier than", "Evidence", "Same as"])
  for row in rows {
    sheet.write_row(["{row.number}", row.title, row.kind, row.date, row.evidence, row.same_as])
  }

  "\u{feff}{sheet.take_text()}"
}
