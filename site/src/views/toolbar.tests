import test_tabs { BrowserTab, css, open_tab, role, wait }
import ../cases { in_2024, with_x_cleared }
import ../helpers { cleared_in, plant, ranch, shipment_on }
import ../ledger { Ledger }
import ../page_steps {
  buyer_cards, choose_from_menu, cleared_on_field, download_file, open_saved, open_screen,
  own_herd_field, save_edit, save_in_another_tab, saved_records,
}
import ../records { Shipment }
import ../report { file_row }
import ../tracer { Tracer }

with test_tabs

test "the findings and both sheets can be downloaded" {
  set_time_limit(120s)
  tab = open_tab("/")
  files = ["findings", "places", "shipments"].map(what => download_file(tab, what))
  expect files.map(text => text.lines().size) == [31, 19, 31]
  expect files[0].lines()[14] == "S14,2025-07-03,Santa Luzia,Jaburu Meats,130,40,130,Certain,"
  expect files[0].lines()[23] == "S23,2025-10-08,Bela Vista,Jaburu Meats,180,0,60,Possible,"
  expect files[1].lines()[5] == "Fim da Linha,ranch,400,2025-02-18,,"
  expect files[2].lines()[1] == "S01,2025-01-20,Fim da Linha,Água Fria,50"
}

test "someone can start from nothing, and go back to the sample" {
  set_time_limit(120s)
  tab = open_tab("/")
  choose_from_menu(tab, "Start with no records")
  open_screen(tab, "Shipments")
  expect tab.is_visible("There are no shipments yet.")
  open_screen(tab, "Trace")
  tab.click("Add a place")
  tab.type("Name", "P")
  tab.type(css("select"), "Meatpacking plant")
  tab.click("Save")
  expect tab.is_visible("No shipment to P is recorded yet.")
  expect tab.count(css(".tick")) == 0
  choose_from_menu(tab, "Go back to the sample")
  tab.click("Remove")
  expect buyer_cards(tab).size == 4 and tab.count(css(".tick")) == 11
}

// A has 15 head, and ships 200.
fn miscounted(last_date: Str = "2024-03-01") -> Records {
  Records {
    places: [ranch("A", 10), ranch("B", 20), ranch("C", 50), plant("P")],
    shipments: [
      shipment_on("2024-01-15", "S1", "B", "P", 20),
      shipment_on("2024-01-20", "S2", "C", "A", 5),
      shipment_on("2024-02-01", "S3", "A", "B", 200),
      shipment_on(last_date, "S4", "B", "P", 200),
    ],
  }
}

test "the findings warn of a miscounted ranch behind a shipment" {
  set_time_limit(120s)
  last_date = each("2024-03-01", "2024-02-01")
  tab = open_saved(miscounted(last_date))
  expect download_file(tab, "findings").lines() == [
    "id,date,from,to,head,grazed_at_least,grazed_at_most,link,warning",
    "S1,2024-01-15,B,P,20,0,0,No link,",
    "S2,2024-01-20,C,A,5,0,0,No link,",
    "S3,2024-02-01,A,B,200,0,0,No link,Counts don't add up at A",
    "S4,{last_date},B,P,200,0,0,No link,Counts don't add up at A",
  ]
}

// A and B pass 900 head back and forth, a load a day, which makes the findings slow.
fn slow_records() -> Records {
  passes = 1996
  var shipments: List<Shipment> = [shipment_on("2020-01-01", "In", "C", "A", 900)]
  for i in 0..=passes {
    (from, to) = if i == passes { ("A", "P") } else if i % 2 == 0 { ("A", "B") } else { ("B", "A") }
    date = shipments[i].date.plus_days(1) else panic("no such day")
    shipments.push(Shipment { id: "S{i}", date, from, to, head: 900 })
  }

  Records {
    places: [
      ranch("X", none), cleared_in("C", "2019"), ranch("A", 100), ranch("B", 100), plant("P"),
      plant("Q"),
    ],
    shipments: shipments + [shipment_on("2024-03-01", "Out", "X", "Q", 40)],
  }
}

fn clear_x_in_2023(tab: BrowserTab) {
  open_screen(tab, "Places")
  save_edit(tab, "X", cleared_on_field(), "2023")
}

test "one file of findings comes, with the answers to a change that was made meanwhile" {
  set_time_limit(600s)
  (change, asks_again, answer) = each(
    ("Redo", true, "40,40,Certain"),
    ("Redo", false, "40,40,Certain"),
    ("another tab", true, "40,40,Certain"),
    ("another tab", false, "40,40,Certain"),
    ("none", true, "0,0,No link"),
  )

  tab = open_saved(slow_records())
  clear_x_in_2023(tab)
  tab.click("Undo")
  choose_from_menu(tab, "Download findings")
  expect tab.is_visible("Working out the findings…")
  if change == "Redo" { tab.click("Redo") }
  if change == "another tab" { clear_x_in_2023(open_tab("/")) }
  if asks_again { choose_from_menu(tab, "Download findings") }
  expect tab.downloads().is_empty()
  wait(1s)
  files = tab.downloads().map(file => file.body.utf8_lossy())
  expect files.size == 1
  expect files[0].lines().filter(row => row.starts_with("Out,"))
    == ["Out,2024-03-01,X,Q,40,{answer},"]
  expect not tab.is_visible("Working out the findings…")
}

// Each version has another head count in every row, and another own herd.
fn version(number: Int, size: Int) -> Records {
  Records {
    places: [ranch("X", 100_000 + number), plant("P")],
    shipments: List.filled_by(size, i => shipment_on("2024-02-01", "S{i}", "X", "P", number)),
  }
}

fn file_for_saved_records(tab: BrowserTab, what: Str) -> Text {
  records = saved_records(tab)
  tracer = Tracer(Ledger(records))
  "\u{feff}" + match what {
    "places" => Sheets(records).places
    "shipments" => Sheets(records).shipments
    else => report_csv(List.filled_by(records.shipments.size, i => file_row(tracer, i)))
  }
}

test "each download comes once, and matches the records then, whenever they were changed" {
  set_time_limit(240s)
  (what, size) = each(("places", 3), ("shipments", 3), ("findings", 3), ("findings", 80))
  is_heard = each(true, false)
  tab = open_saved(version(1, size))
  var number = 1

  // Each bit says whether there's a change at one moment: before she asks, or in one of the pauses.
  for moments in 0..8 {
    for moment in 0..10 {
      if (moments >> moment) % 2 == 1 {
        number += 1
        save_in_another_tab(tab, version(number, size), is_heard: is_heard)
      }

      if moment == 0 { choose_from_menu(tab, "Download {what}") } else { wait(1ms) }
      if tab.downloads().size > moments { break }
    }

    wait(1s)
    files = tab.downloads().map(file => file.body.utf8_lossy())
    expect files.size == moments + 1
    expect files[moments] == file_for_saved_records(tab, what)
  }
}

test "starting over asks first, and a no changes nothing" {
  set_time_limit(120s)
  (item, buyers) = each(("Start with no records", 0), ("Go back to the sample", 4))
  tab = open_saved(miscounted())
  for answer in ["Cancel", "escape"] {
    choose_from_menu(tab, item)
    expect tab.has_text(css("dialog"), "Remove 4 places and 4 shipments?")
    expect tab.is_focused("Cancel")
    if answer == "Cancel" { tab.click(answer) } else { tab.press(answer) }
    expect tab.count(css("dialog")) == 0 and tab.is_disabled("Undo")
  }

  tab.reload()
  expect buyer_cards(tab) == ["P: No link, 0 of 220 head"]
  choose_from_menu(tab, item)
  tab.click("Remove")
  expect buyer_cards(tab).size == buyers
  tab.click("Undo")
  expect saved_records(tab) == miscounted()
}

test "nothing is asked about the unchanged sample, or about no records" {
  set_time_limit(120s)
  clear = ("Start with no records", 0)
  restore = ("Go back to the sample", 4)
  tab = open_tab("/")
  for (item, buyers) in [clear, clear, restore, restore, clear] {
    choose_from_menu(tab, item)
    expect tab.count(css("dialog")) == 0 and buyer_cards(tab).size == buyers
  }
}

// These are the least work that she could have done.
fn own_records() -> List<Records> {
  var recounted = sample_records(), reshipped = sample_records()
  recounted.places[4].own_herd = 401
  reshipped.shipments[29].head += 1
  [Records { places: [plant("P")] }, recounted, reshipped]
}

test "no item of the menu loses her work at one click, even work from another tab" {
  set_time_limit(240s)
  hers = own_records()[each(0..3)]
  tab = open_tab("/")
  tab.click("More")
  items = tab.texts(role(:menuitem))
  expect items.size >= 5
  for item in items {
    save_in_another_tab(tab, Records {})
    tab.reload()
    save_in_another_tab(tab, hers, is_heard: false)
    choose_from_menu(tab, item)
    expect saved_records(tab) == hers
  }
}

test "a yes doesn't cover what another tab has saved since the question" {
  set_time_limit(120s)
  theirs = Records { places: [plant("Their plant")] }
  tab = open_saved(miscounted())
  choose_from_menu(tab, "Start with no records")
  save_in_another_tab(tab, theirs, is_heard: each(true, false))
  tab.click("Remove")
  expect tab.has_text(css("dialog"), "Remove 1 place and 0 shipments?")
  tab.click("Cancel")
  expect saved_records(tab) == theirs
}

test "she isn't asked again if another tab has done what she agreed to" {
  set_time_limit(120s)
  (item, left) =
    each(("Start with no records", Records {}), ("Go back to the sample", sample_records()))
  first = open_saved(with_x_cleared("2023", in_2024([], [("03-01", "X", "P", 10)])))
  second = open_tab("/")
  for tab in [first, second] { choose_from_menu(tab, item) }
  for tab in [second, first] { tab.click("Remove") }
  expect first.count(css("dialog")) == 0 and saved_records(first) == left
  expect buyer_cards(first).size == left.places.count(place => place.kind == :plant)
}

test "she isn't asked again if another tab has left no records to lose" {
  set_time_limit(120s)
  tab = open_saved(miscounted())
  choose_from_menu(tab, "Go back to the sample")
  save_in_another_tab(tab, Records {}, is_heard: each(true, false))
  tab.click("Remove")
  expect tab.count(css("dialog")) == 0 and saved_records(tab) == sample_records()
}

// Leaves the sample open, and gives what the page has said of Undo on the way.
fn go_back_to_the_sample(tab: BrowserTab) -> List<Text> {
  tab.click("Load records")
  loader = tab.texts(css("dialog footer small"))
  tab.click("Cancel")
  choose_from_menu(tab, "Go back to the sample")
  question = tab.texts(css("dialog"))
  tab.click("Remove")
  loader + question + tab.texts(css(".toast"))
}

fn three_deliveries() -> Records {
  in_2024(
    [ranch("C", none)],
    [("03-01", "C", "P", 10), ("03-02", "C", "P", 10), ("03-03", "X", "P", 30)],
  )
}

test "each promise of Undo says how far it goes, and when it ends" {
  set_time_limit(120s)
  promises = go_back_to_the_sample(open_saved(three_deliveries()))
  expect promises.size == 3
  for promise in promises {
    expect promise.contains("100 changes at most")
    expect promise.contains("ends when you leave the page or another tab changes the records")
  }
}

test "Undo goes back as many changes as the page has promised" {
  set_time_limit(600s)
  tab = open_saved(three_deliveries())
  limits = go_back_to_the_sample(tab)
    .map(promise => promise.cut_text(" changes at most").0.cut_last(' ').1?.to_int())

  limit = limits[0] else panic("no limit is given")
  expect limits.all(it => it == limit)
  open_screen(tab, "Places")
  for herd in 1..limit { save_edit(tab, "Buriti", own_herd_field(), "{herd}") }

  for _ in 0..limit { tab.click("Undo") }
  expect buyer_cards(tab) == ["P: Certain, 30 of 50 head"]
}
