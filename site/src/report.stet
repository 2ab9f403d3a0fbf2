// Every shipment beside what was found about it, for a table or a file.
import csv
import fields
import time
import ./bounds { Link }
import ./calendar { date_of }
import ./chains { ends_chain }
import ./histories { head_counts, is_history }
import ./tracer { Tracer, a_load_is_its_own_total }

pub data ReportRow {
  id: Text,
  date: time.Date,
  from: Text,
  to: Text,
  head: Int,
  least: Int,
  most: Int,
  link: Link,
}

pub ReportRow is fields.Fields

pub fn report_row(tracer: Tracer, position: Size) -> ReportRow {
  require position < tracer.ledger.loads.size
  spec shipped = tracer.ledger.loads[position]
  claim result.id == shipped.id and 0 <= result.least <= result.most <= result.head == shipped.head
  claim result.from == tracer.ledger.sites[shipped.from].name
    and result.to == tracer.ledger.sites[shipped.to].name
    and result.date.day_number() == shipped.day
  claim result.link == :unlinked or ends_chain(tracer.ledger, position)
  claim every grazed: List<Int> {
    if is_history(tracer.ledger, grazed) {
      result.least <= grazed[position] <= result.most
        and result.link != (if grazed[position] == 0 { :certain } else { :unlinked })
    }
  }

  proof a_load_is_its_own_total(tracer.ledger, position, head_counts(tracer.ledger.loads))
  load = tracer.ledger.loads[position]
  bounds = tracer.find(:load(position)).bounds
  ReportRow {
    id: load.id,
    date: date_of(load.day),
    from: tracer.ledger.sites[load.from].name,
    to: tracer.ledger.sites[load.to].name,
    head: load.head,
    least: bounds.least,
    most: bounds.most,
    link: bounds.link(),
  }
}

pub fn report_csv(rows: [ReportRow]) -> Text {
  var out = csv.Writer.for_people(',', line_ending: :lf)
  out.write_row(["id", "date", "from", "to", "head", "grazed_at_least", "grazed_at_most", "link"])
  for row in rows {
    ReportRow { id, date, from, to, head, least, most, link } = row
    out.write_row([id, "{date}", from, to, "{head}", "{least}", "{most}", link.label])
  }

  out.take_text()
}
