import fields
import time
import extra/data_table { DataTable, FilterOption, Query, column }
import ../bounds { Link }
import ../calendar { day_text }
import ../records { Place, as_seen }
import ../report { ReportRow }
import ../workspace
import ./edit_button { EditButton, refocus_after_save }
import ./editor { edit_place, edit_shipment }
import ./marks { LinkBadge }

// The table's search takes notice of characters that print nothing. So it's given the names as
// they're seen, both in each row and in the query.
fn seen_query(query: Query) -> Query { Query { ..query, search: as_seen(query.search) } }

data ListedShipment { row: ReportRow, seen_id: Text, seen_from: Text, seen_to: Text }

ListedShipment is fields.Fields

fn listed_shipment(row: ReportRow) -> ListedShipment {
  ListedShipment {
    row,
    seen_id: as_seen(row.id),
    seen_from: as_seen(row.from),
    seen_to: as_seen(row.to),
  }
}

// The table takes a clearing date as text, such as 2024-02, which sorts by its first day. The last
// two fields let a search find it as it's shown, and a full date as it finds any other.
data ListedPlace { row: Place, seen_name: Text, cleared_label: Text?, cleared_day: time.Date? }

ListedPlace is fields.Fields

fn listed_place(row: Place) -> ListedPlace {
  ListedPlace {
    row,
    seen_name: as_seen(row.name),
    cleared_label: row.cleared_on?.label(),
    cleared_day: if row.cleared_on is some(:day(date)) { date } else { none },
  }
}

pub view ShipmentTable() {
  live columns = [
    column("row.id", "ID", also_shows: ["seen_id"]),
    column("row.date", "Date"),
    column("row.from", "From", filter: true, also_shows: ["seen_from"]),
    column("row.to", "To", filter: true, also_shows: ["seen_to"]),
    column("row.head", "Head", numeric: true),
    column("row.least", "Grazed, at least", numeric: true),
    column("row.most", "Grazed, at most", numeric: true),
    column("row.link", "Link", filter: true, options: Link.all.map(link => FilterOption {
      value: link.name,
      label: link.label,
    })),
    data_table.actions_column("Edit"),
  ]

  var rows: List<ListedShipment>? = none
  var query = Query {}
  live table = data_table.table(
    @rows,
    it => it.row.id,
    @columns,
    @query,
    default_sort: "row.date",
    on.query: @query = seen_query(value),
  )

  task work_out_rows {
    restart on workspace.records

    @rows = none
    @rows = (await workspace.full_report()).map(listed_shipment)
  }

  action edit_row(id: Text) {
    restart if running

    edit_shipment(id)
    await refocus_after_save(() => not @table.is_busy)
  }

  <DataTable table={@table} label="Shipments" empty="There are no shipments yet.">
    view buttons() {
      <button on.click={edit_shipment(none)}>"Add a shipment"</button>
    }
    view cell(listed, field) {
      row = listed.row
      match field {
        "row.date" => "{day_text(row.date.day_number())}"
        "row.link" => <LinkBadge link={row.link}/>
        "actions" => <EditButton what={row.id} on.click={edit_row(row.id)}/>
        else => "{@table.cell_text(listed, field)}"
      }
    }
  </DataTable>
}

pub view PlaceTable() {
  live columns = [
    column("row.name", "Name", also_shows: ["seen_name"]),
    column("row.kind", "Kind", filter: true),
    column("row.cleared_on", "Cleared on", also_shows: ["cleared_label", "cleared_day"]),
    column("row.own_herd", "Own herd", numeric: true),
    column("row.shortest_stay", "Shortest stay (days)", numeric: true),
    column("row.longest_stay", "Longest stay (days)", numeric: true),
    data_table.actions_column("Edit"),
  ]

  var query = Query {}
  live rows = workspace.records.places.map(listed_place)
  live table = data_table.table(
    @rows,
    it => it.row.name,
    @columns,
    @query,
    default_sort: "row.name",
    on.query: @query = seen_query(value),
  )

  action edit_row(name: Text) {
    restart if running

    edit_place(name)
    await refocus_after_save(() => not @table.is_busy)
  }

  <DataTable table={@table} label="Places" empty="There are no ranches or plants yet.">
    view buttons() { <button on.click={edit_place(none)}>"Add a place"</button> }
    view cell(listed, field) {
      place = listed.row
      match field {
        "row.cleared_on" => if listed.cleared_label is some(label) { "{label}" }
        "row.own_herd" if place.kind == :ranch and place.own_herd is none => <span class="muted">
          "unknown"
        </span>
        "actions" => <EditButton what={place.name} on.click={edit_row(place.name)}/>
        else => "{@table.cell_text(listed, field)}"
      }
    }
  </DataTable>
}
