// Every shipment beside what was found about it, for a table or a file.
import csv
import fields
import time
import ./bounds { Bounds }
import ./calendar { date_of }
import ./ledger { Ledger }

pub data ReportRow {
  id: Text,
  date: time.Date,
  from: Text,
  to: Text,
  head: Int,
  least: Int,
  most: Int,
  link: Text,
}

pub ReportRow is fields.Fields

pub fn report_rows(ledger: Ledger, bounds: [Bounds]) -> List<ReportRow> {
  List.filled_by(ledger.loads.size, i => {
    load = ledger.loads[i]
    ReportRow {
      id: load.id,
      date: date_of(load.day),
      from: ledger.sites[load.from].name,
      to: ledger.sites[load.to].name,
      head: load.head,
      least: bounds[i].least,
      most: bounds[i].most,
      link: bounds[i].link().label,
    }
  })
}

pub fn report_csv(rows: [ReportRow]) -> Text {
  var out = csv.Writer.for_people(',', line_ending: :lf)
  out.write_row(["id", "date", "from", "to", "head", "grazed_at_least", "grazed_at_most", "link"])
  for row in rows {
    ReportRow { id, date, from, to, head, least, most, link } = row
    out.write_row([id, "{date}", from, to, "{head}", "{least}", "{most}", link])
  }

  out.take_text()
}
