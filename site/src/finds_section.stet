// Every find, with how much rests on it.
import fields
import extra/data_table { DataTable }
import ../../share/dating { DatedRecord }
import ../../share/sequence { LayerNumber }
import ./parts { Bearing, BearingBadge, LayerLink, bearing_of }

// The date is here twice, as a number to sort by and as words to search. `cited_by` counts the
// layers whose evidence is this find.
data FindRow {
  number: Int,
  title: Text,
  note: Text,
  kind: Text,
  layer: LayerNumber,
  year: Int,
  date: Text,
  bearing: Bearing,
  cited_by: Int,
}

FindRow is fields.Fields

pub view FindsSection(dated: DatedRecord) {
  live rows = rows_of(dated)
  live bearings = Bearing.all.map(it => data_table.FilterOption { value: it.name, label: it.title })
  live columns = [
    data_table.column("number", "Find", cell_class: "wrap", also_shows: ["title", "note"]),
    data_table.column("kind", "Kind", filter: true),
    data_table.column("layer", "Layer"),
    data_table.column("year", "Made from", also_shows: ["date"]),
    data_table.column("bearing", "Bearing", options: @bearings),
    data_table.column("cited_by", "Layers dated", searchable: false),
  ]
  live table = data_table.table(@rows, row => "{row.number}", @columns, default_sort: "number")

  <DataTable table={@table} label="Finds" empty="No finds have been recorded.">
    view cell(row, field) {
      match field {
        "number" => {
          <b>"{row.number}"</b>" {row.title}"
          if not row.note.is_blank() { <small class="muted find-note">{row.note}</small> }
        }
        "layer" => <LayerLink record={dated.record} number={row.layer}/>
        "year" => "{row.date}"
        "bearing" => <BearingBadge bearing={row.bearing}/>
        else => "{@table.cell_text(row, field)}"
      }
    }
  </DataTable>
  <p class="muted">
    "A residual find was already old when its layer was laid down. An intrusive one slipped in afterward, as down a burrow, and dates nothing."
  </p>
}

fn rows_of(dated: DatedRecord) -> List<FindRow> {
  var citations = Map<Int, Int>()
  for _, evidence in dated.dates { citations.increment(evidence.find_number) }
  dated.record.finds.map((number, find) => FindRow {
    number,
    title: find.title,
    note: find.note,
    kind: find.kind.title,
    layer: find.layer,
    year: find.year.number,
    date: "{find.year}",
    bearing: bearing_of(find, dated),
    cited_by: citations.get(number) else 0,
  })
}
