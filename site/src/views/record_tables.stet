import extra/data_table { DataTable, FilterOption, column }
import ../bounds { Link }
import ../calendar { day_text }
import ../report { ReportRow }
import ../workspace
import ./editor { EditButton, edit_place, edit_shipment }
import ./marks { LinkBadge }

pub view ShipmentTable() {
  live columns = [
    column("id", "ID"),
    column("date", "Date"),
    column("from", "From", filter: true),
    column("to", "To", filter: true),
    column("head", "Head", numeric: true),
    column("least", "Grazed, at least", numeric: true),
    column("most", "Grazed, at most", numeric: true),
    column("link", "Link", filter: true, options: Link.all.map(link => FilterOption {
      value: link.name,
      label: link.label,
    })),
    data_table.actions_column("Edit"),
  ]

  var rows: List<ReportRow>? = none
  live table = data_table.table(@rows, row => row.id, @columns, default_sort: "date")

  task work_out_rows {
    restart on workspace.records

    @rows = none
    @rows = await workspace.full_report()
  }

  <DataTable table={@table} label="Shipments" empty="There are no shipments yet.">
    view buttons() {
      <button on.click={edit_shipment(none)}>"Add a shipment"</button>
    }
    view cell(row, field) {
      match field {
        "date" => "{day_text(row.date.day_number())}"
        "link" => <LinkBadge link={row.link}/>
        "actions" => <EditButton what={row.id} on.click={edit_shipment(row.id)}/>
        else => "{@table.cell_text(row, field)}"
      }
    }
  </DataTable>
}

pub view PlaceTable() {
  live columns = [
    column("name", "Name"),
    column("kind", "Kind", filter: true),
    column("cleared_on", "Cleared on"),
    column("own_herd", "Own herd", numeric: true),
    data_table.actions_column("Edit"),
  ]

  live table =
    data_table.table(workspace.records.places, place => place.name, @columns, default_sort: "name")

  <DataTable table={@table} label="Places" empty="There are no ranches or plants yet.">
    view buttons() { <button on.click={edit_place(none)}>"Add a place"</button> }
    view cell(place, field) {
      match field {
        "cleared_on" => if place.cleared_on is some(date) { "{day_text(date.day_number())}" }
        "own_herd" if place.kind == :ranch and place.own_herd is none => <span class="muted">
          "unknown"
        </span>
        "actions" => <EditButton what={place.name} on.click={edit_place(place.name)}/>
        else => "{@table.cell_text(place, field)}"
      }
    }
  </DataTable>
}
