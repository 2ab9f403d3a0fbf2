// Every shipment beside what was found about it, for a table or a file.
import csv
import fields
import time
import ./bounds { Link }
import ./calendar { date_of }
import ./tracer { Tracer }

pub data ReportRow {
  id: Text,
  date: time.Date,
  from: Text,
  to: Text,
  head: Int,
  least: Int,
  most: Int,
  link: Link,
}

pub ReportRow is fields.Fields

pub fn report_row(tracer: Tracer, position: Size) -> ReportRow {
  load = tracer.ledger.loads[position]
  bounds = tracer.find(:load(position)).bounds
  ReportRow {
    id: load.id,
    date: date_of(load.day),
    from: tracer.ledger.sites[load.from].name,
    to: tracer.ledger.sites[load.to].name,
    head: load.head,
    least: bounds.least,
    most: bounds.most,
    link: bounds.link(),
  }
}

pub fn report_csv(rows: [ReportRow]) -> Text {
  var out = csv.Writer.for_people(',', line_ending: :lf)
  out.write_row(["id", "date", "from", "to", "head", "grazed_at_least", "grazed_at_most", "link"])
  for row in rows {
    ReportRow { id, date, from, to, head, least, most, link } = row
    out.write_row([id, "{date}", from, to, "{head}", "{least}", "{most}", link.label])
  }

  out.take_text()
}
