// Every find, with how much rests on it.
import fields
import icons
import extra/data_table { DataTable }
import ../../share/dating { DatedRecord }
import ../../share/sequence { LayerNumber }
import ./forms { Form }
import ./parts { Bearing, BearingBadge, IconButton, LayerLink, bearing_of, layer_name }

// `name` and `place` are what their cells show, to sort and search by. The date is sorted as a
// number and searched as words. `cited_by` counts the layers whose evidence is this find.
data FindRow {
  number: Int,
  title: Text,
  name: Text,
  note: Text,
  kind: Text,
  layer: LayerNumber,
  place: Text,
  year: Int,
  date: Text,
  bearing: Bearing,
  cited_by: Int,
}

FindRow is fields.Fields

pub view FindsSection(dated: DatedRecord, may_edit: Bool = false, on.open: Form) {
  live rows = rows_of(dated)
  live columns = columns_for(may_edit)
  live table = data_table.table(@rows, row => "{row.number}", @columns, default_sort: "name")

  <DataTable table={@table} label="Finds" empty="No finds have been recorded.">
    view cell(row, field) {
      match field {
        "name" => {
          <b>"{row.number}"</b>" {row.title}"
          if not row.note.is_blank() { <small class="muted find-note">{row.note}</small> }
        }
        "place" => <LayerLink record={dated.record} number={row.layer}/>
        "year" => "{row.date}"
        "bearing" => <BearingBadge bearing={row.bearing}/>
        "actions" => <IconButton
          icon={icons.pencil}
          label="Edit find {row.number}"
          on.click={on.open(:find(row.number))}
        />
        else => "{@table.cell_text(row, field)}"
      }
    }
  </DataTable>
  <p class="muted">
    "A residual find has an earlier date than its layer, so it was probably old when it was buried. An intrusive one slipped in afterward, as down a burrow, and dates nothing."
  </p>
}

fn columns_for(may_edit: Bool) -> List<data_table.Column> {
  bearings = Bearing.all.map(it => data_table.FilterOption { value: it.name, label: it.title })
  var columns: List<data_table.Column> = [
    data_table.column("name", "Find", cell_class: "wrap", also_shows: ["note"]),
    data_table.column("kind", "Kind", filter: true),
    data_table.column("place", "Layer"),
    data_table.column("year", "Made from", also_shows: ["date"]),
    data_table.column("bearing", "Bearing", options: bearings),
    data_table.column("cited_by", "Layers dated", searchable: false),
  ]

  if may_edit { columns.push(data_table.actions_column("Edit")) }
  columns
}

fn rows_of(dated: DatedRecord) -> List<FindRow> {
  var citations = Map<Int, Int>()
  for _, evidence in dated.dates { citations.increment(evidence.find_number) }
  dated.record.finds.map((number, find) => FindRow {
    number,
    title: find.title,
    name: "{number} {find.title}",
    note: find.note,
    kind: find.kind.title,
    layer: find.layer,
    place: layer_name(dated.record, find.layer),
    year: find.year.number,
    date: "{find.year}",
    bearing: bearing_of(find, dated),
    cited_by: citations.get(number) else 0,
  })
}
