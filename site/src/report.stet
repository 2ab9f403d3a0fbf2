// Every shipment beside what was found about it, for a table or a file.
import csv
import fields
import time
import ./behind { find_behind, lies_behind }
import ./bounds { Link }
import ./calendar { date_of }
import ./chains { ends_chain }
import ./histories { head_counts, is_history }
import ./ledger { Ledger }
import ./tracer { Tracer, a_load_is_its_own_total }

const max_names_in_warning = 3

pub data ReportRow {
  id: Text,
  date: time.Date,
  from: Text,
  to: Text,
  head: Int,
  least: Int,
  most: Int,
  link: Link,
}

pub ReportRow is fields.Fields

pub fn report_row(tracer: Tracer, position: Size) -> ReportRow {
  require position < tracer.ledger.loads.size
  spec shipped = tracer.ledger.loads[position]
  claim result.id == shipped.id and 0 <= result.least <= result.most <= result.head == shipped.head
  claim result.from == tracer.ledger.sites[shipped.from].name
    and result.to == tracer.ledger.sites[shipped.to].name
    and result.date.day_number() == shipped.day
  claim result.link == :unlinked or ends_chain(tracer.ledger, position)
  claim every grazed: List<Int> {
    if is_history(tracer.ledger, grazed) {
      result.least <= grazed[position] <= result.most
        and result.link != (if grazed[position] == 0 { :certain } else { :unlinked })
    }
  }

  proof a_load_is_its_own_total(tracer.ledger, position, head_counts(tracer.ledger.loads))
  load = tracer.ledger.loads[position]
  bounds = tracer.find(:load(position)).bounds
  ReportRow {
    id: load.id,
    date: date_of(load.day),
    from: tracer.ledger.sites[load.from].name,
    to: tracer.ledger.sites[load.to].name,
    head: load.head,
    least: bounds.least,
    most: bounds.most,
    link: bounds.link(),
  }
}

// The file is passed on without the page, so each of its rows carries its own warning.
pub data FileRow { found: ReportRow, warning: Text }

pub fn file_row(tracer: Tracer, position: Size) -> FileRow {
  require position < tracer.ledger.loads.size
  spec ledger = tracer.ledger
  claim result.found.id == ledger.loads[position].id
  claim result.warning.is_empty() == (every site in 0..ledger.sites.size {
    not (ledger.reports(site) and lies_behind(ledger, site, position))
  })

  names = reported_behind(tracer.ledger, position).map(site => tracer.ledger.sites[site].name)
  FileRow { found: report_row(tracer, position), warning: warning_about(names) }
}

fn reported_behind(ledger: Ledger, position: Size) -> List<Size> {
  claim every site in result { site < ledger.sites.size }
  claim every site in 0..ledger.sites.size {
    result.has(site) == (ledger.reports(site) and lies_behind(ledger, site, position))
  }

  reported = ledger.reported_sites()
  if reported.is_empty() { return [] }
  is_behind = find_behind(ledger, position)
  reported.keys().filter(site => is_behind[site]).sorted()
}

fn warning_about(names: [Text]) -> Text {
  if names.is_empty() { return "" }
  named = names[..min(names.size, max_names_in_warning)]
  warning = "Counts don't add up at {named.join("; ")}"
  if named.size < names.size { "{warning}; and {names.size - named.size} more" } else { warning }
}

pub fn report_csv(rows: [FileRow]) -> Text {
  var out = csv.Writer.for_people(',', line_ending: :lf)
  out.write_row([
    "id", "date", "from", "to", "head", "grazed_at_least", "grazed_at_most", "link", "warning",
  ])
  for row in rows {
    ReportRow { id, date, from, to, head, least, most, link } = row.found
    out.write_row([id, "{date}", from, to, "{head}", "{least}", "{most}", link.label, row.warning])
  }

  out.take_text()
}
