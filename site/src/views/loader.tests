import test_tabs { BrowserTab, css, open_tab }
import ../helpers { cleared_in, plant, shipment_on }
import ../messages { runs_over, stale_records }
import ../page_steps {
  buyer_cards, card_routes, cleared_on_field, download_and_load_again, download_file, drop_csv,
  load_files, open_saved, open_screen, save_edit, step_back,
}
import ../records { Records }
import ../sample { sample_records }
import ../sheets { Sheets }

with test_tabs

const places = "name,kind,own_herd,cleared_on\nX,ranch,,2020-01-01\nA,ranch,10,\nP,plant,,\n"
const shipments = "id,date,from,to,head\n2,2024-03-01,A,P,35\n1,2024-02-01,X,A,30\n"

test "two dropped files replace the records, even in the middle of a trail" {
  set_time_limit(120s)
  tab = open_tab("/")
  step_back(tab, "3 Jul")
  tab.click("Load records")
  expect tab.is_visible(
    "These replace the open records. You can undo that. Undo goes back 100 changes at most, and ends when you leave the page or another tab changes the records."
  )
  tab.add_file("a.csv", "text/csv", shipments.bytes)
  tab.add_file("b.csv", "text/csv", places.bytes)
  tab.drop_files("Places sheet", ["a.csv", "b.csv"])
  tab.click("Load")
  expect tab.is_visible("Loaded 3 places and 2 shipments.")
  expect buyer_cards(tab) == ["P: Certain, 25–30 of 35 head"]
  expect tab.texts(css(".hop strong")) == ["P"]
  tab.click("Undo")
  expect buyer_cards(tab).size == 4
}

test "a bad row loads nothing, and the text stays to be mended" {
  set_time_limit(120s)
  tab = open_tab("/")
  tab.click("Load records")
  tab.type("Places sheet", places)
  tab.type("Shipments sheet", shipments + "3,soon,A,P,1")
  tab.click("Load")
  expect tab.texts(css(".problems p"))
    == ["Shipments, row 4: “soon” isn't a date such as 2025-03-31."]
  expect tab.value("Places sheet") == places
  tab.click("Cancel")
  expect buyer_cards(tab).size == 4
}

test "a file that's neither sheet is turned away" {
  set_time_limit(120s)
  tab = open_tab("/")
  tab.click("Load records")
  tab.add_file("notes.txt", "text/plain", "Buy milk".bytes)
  tab.add_file("herd.xlsx", "application/zip", [255, 254, 128])
  tab.drop_files(css(".drop"), ["notes.txt", "herd.xlsx"])
  expect tab.texts(css(".problems p")) == [
    "notes.txt doesn't begin with the heading row of either sheet.",
    "herd.xlsx couldn't be read. Save it as CSV in UTF-8.",
  ]
}

test "a second file of shipments doesn't silently take the place of the first" {
  set_time_limit(120s)
  tab = open_tab("/")
  tab.click("Load records")
  later = "id,date,from,to,head\n3,2025-03-01,A,P,5\n"
  drop_csv(tab, [("2024.csv", shipments), ("2025.csv", later)])
  expect tab.texts(css(".problems p"))
    == ["2025.csv was left out, since 2024.csv is the same sheet. Put their rows in one file."]
  expect tab.value("Shipments sheet") == shipments
}

const odd_spellings: List<Text> = [
  "Santa\u{a0}Luzia",
  "Santa\u{202f}Luzia",
  "Santa Luzia\u{200b}",
  "\u{200e}Santa Luzia",
  "Santa Lu\u{ad}zia",
]

const three_places =
  "name,kind,own_herd,cleared_on\nX,ranch,,2024-01-10\nSanta Luzia,ranch,,\nP,plant,,\n"

fn load_chain(tab: BrowserTab, places_sheet: Str, spelling: Str) {
  chain = "id,date,from,to,head\nS1,2024-02-01,X,Santa Luzia,30\nS2,2024-03-01,{spelling},P,30"
  load_files(tab, places_sheet, chain)
}

test "a name that looks the same is the same ranch" {
  set_time_limit(120s)
  tab = open_tab("/")
  load_chain(tab, three_places, odd_spellings[each(0..5)])
  expect tab.texts(css(".problems p")) == []
  expect buyer_cards(tab) == ["P: Possible, 0–30 of 30 head"]
}

test "two places that look the same load nothing" {
  set_time_limit(120s)
  spelling = odd_spellings[each(0..5)]
  tab = open_tab("/")
  load_chain(tab, "{three_places}{spelling},ranch,,", spelling)
  expect tab.screen().contains("Places, row 5: There's already a place called")
  tab.click("Cancel")
  expect buyer_cards(tab).size == 4
}

fn paste_sheets(tab: BrowserTab, places_sheet: Str, shipments_sheet: Str) {
  tab.click("Load records")
  for (box, text) in [("Places sheet", places_sheet), ("Shipments sheet", shipments_sheet)] {
    tab.type(box, "")
    tab.paste(box, text)
  }

  tab.click("Load")
}

test "README.md's example gives the answer that it shows" {
  set_time_limit(120s)
  ranches_and_plant = """
    name,kind,own_herd,cleared_on
    Fim da Linha,ranch,400,2025-02-18
    Santa Luzia,ranch,40,
    Jaburu Meats,plant,,
    """

  two_hops = """
    id,date,from,to,head
    S1,2025-03-12,Fim da Linha,Santa Luzia,160
    S2,2025-07-03,Santa Luzia,Jaburu Meats,130
    """

  tab = open_tab("/")
  paste_sheets(tab, ranches_and_plant, two_hops)
  expect buyer_cards(tab) == ["Jaburu Meats: Certain, 90–130 of 130 head"]
  expect card_routes(tab) == ["Direct: none", "Indirect: certain, 90–130"]

  step_back(tab, "3 Jul")
  expect tab.texts(css(".reason"))[0]
    == "No more than 40 could have stayed off cleared land: for example, 40 raised at Santa Luzia."
  step_back(tab, "12 Mar")
  expect tab.texts(css(".reason"))
    == ["Fim da Linha was cleared on 18 Feb 2025. They left 22 days later."]
  expect download_file(tab, "findings").lines() == [
    "id,date,from,to,head,grazed_at_least,grazed_at_most,link,warning",
    "S1,2025-03-12,Fim da Linha,Santa Luzia,160,160,160,Certain,",
    "S2,2025-07-03,Santa Luzia,Jaburu Meats,130,90,130,Certain,",
  ]
}

test "the dialog names each sheet's columns" {
  set_time_limit(120s)
  tab = open_tab("/")
  tab.click("Load records")
  expect tab.texts(css("textarea + small")) == [
    "Columns: name, kind, own_herd, cleared_on. Optional: shortest_stay, longest_stay",
    "Columns: id, date, from, to, head",
  ]
}

fn sheet_of_ranches(count: Int) -> Text {
  "name,kind,own_herd,cleared_on\n" + List.filled_by(count, i => "R{i},ranch,,\n").join("")
}

test "there's room for 2,000 places, and a sheet with one more loads nothing" {
  set_time_limit(120s)
  tab = open_tab("/")
  paste_sheets(tab, sheet_of_ranches(2001), "")
  expect tab.texts(css(".problems p")) == ["Places, row 2002: There can be at most 2000 places."]
  tab.click("Cancel")
  expect buyer_cards(tab).size == 4

  paste_sheets(tab, sheet_of_ranches(2000), "")
  expect tab.is_visible("Loaded 2,000 places and 0 shipments.")
}

const cleared_x = "name,kind,own_herd,cleared_on\nX,ranch,,2023\nC,ranch,,\nP,plant,,\n"

test "five bad rows are named, and the rest are counted" {
  set_time_limit(120s)
  rows = List.filled_by(7, i => "S{i + 1},2024-03-01,X,P,0\n").join("")
  tab = open_tab("/")
  paste_sheets(tab, cleared_x, "id,date,from,to,head\n{rows}")
  reason = "The head count must be a whole number from 1 to 1000000."
  expect tab.texts(css(".problems p"))
    == List.filled_by(5, i => "Shipments, row {i + 2}: {reason}") + ["And 2 more."]
}

test "sheets may be split by bars, with their columns in any order" {
  set_time_limit(120s)
  tab = open_tab("/")
  paste_sheets(
    tab,
    "kind|Name|cleared on|own_herd\nranch|X|2023|\nplant|P||",
    "head|to|from|date|id\n10|P|X|2024-03-01|S1",
  )

  expect buyer_cards(tab) == ["P: Certain, 10 of 10 head"]
}

test "a heading with an open quote is turned away as a file, and named as row 1 if it's pasted" {
  set_time_limit(120s)
  sheet = "id,date,from,to,head,\"\nS1,2024-03-01,X,P,10,"
  tab = open_tab("/")
  tab.click("Load records")
  drop_csv(tab, [("shipments.csv", sheet)])
  expect tab.texts(css(".problems p"))
    == ["shipments.csv doesn't begin with the heading row of either sheet."]
  tab.click("Cancel")

  paste_sheets(tab, cleared_x, sheet)
  expect tab.texts(css(".problems p")) == ["Shipments, row 1: {runs_over}"]
  tab.click("Cancel")
  expect buyer_cards(tab).size == 4
}

fn with_source(source: Str) -> Text {
  """
    id,date,from,to,head,source
    S1,2024-03-01,C,P,10,permit
    S2,2024-03-02,C,P,10,{source}
    S3,2024-03-03,X,P,30,{source}
    """.replace(",", "\t")
}

test "ditto marks load nothing, and the row of the first is named" {
  set_time_limit(120s)
  as_ids = """
    id,date,from,to,head
    S1,2024-03-01,C,P,10
    ",2024-03-02,C,P,10
    ",2024-03-03,X,P,30
    """.replace(",", "\t")

  tab = open_tab("/")
  for sheet in [with_source("\""), as_ids] {
    paste_sheets(tab, cleared_x, sheet)
    expect tab.texts(css(".problems p")) == ["Shipments, row 3: {runs_over}"]
    tab.click("Cancel")
    expect buyer_cards(tab).size == 4
  }

  paste_sheets(tab, cleared_x, with_source("permit"))
  expect buyer_cards(tab) == ["P: Certain, 30 of 50 head"]
}

test "saved records with a line break in a name open, and their sheets load again" {
  set_time_limit(120s)
  tab = open_saved(Records {
    places: [cleared_in("X\nY", "2023"), plant("P")],
    shipments: [shipment_on("2024-03-01", "S\n1", "X\nY", "P", 10)],
  })

  expect tab.count(css(".alert")) == 0 and buyer_cards(tab) == ["P: Certain, 10 of 10 head"]
  if each(true, false) {
    download_and_load_again(tab)
  } else {
    // The dialog's boxes start with the same sheets.
    tab.click("Load records")
    tab.click("Load")
  }

  expect tab.is_visible("Loaded 2 places and 1 shipment.")
  expect buyer_cards(tab) == ["P: Certain, 10 of 10 head"]
}

fn load_shipments_file(tab: BrowserTab, sheet: Str) {
  drop_csv(tab, [("shipments.csv", sheet)])
  tab.click("Load")
}

test "loading one sheet doesn't erase what another tab has saved in the other" {
  set_time_limit(120s)
  (first, second) = (open_tab("/"), open_tab("/"))
  sheets = Sheets(sample_records())
  first.click("Load records")
  open_screen(second, "Places")
  save_edit(second, "Morro Alto", cleared_on_field(), "2024")
  load_shipments_file(first, sheets.shipments)
  expect first.texts(css("dialog .problems p")) == [stale_records]
  expect first.value("Places sheet") == sheets.places
  expect first.value("Shipments sheet") == sheets.shipments

  first.click("Cancel")
  first.click("Load records")
  load_shipments_file(first, sheets.shipments)
  expect first.is_visible("Loaded 18 places and 30 shipments.")
  for tab in [first, second] {
    expect buyer_cards(tab).has("Curió Foods: Certain, 250 of 250 head")
  }
}

test "she's told of another tab's change first, since it may be why a row is refused" {
  set_time_limit(120s)
  (first, second) = (open_tab("/"), open_tab("/"))
  sheet = "id,date,from,to,head\nS1,2025-03-01,Buriti Novo,Curió Foods,5"
  first.click("Load records")
  open_screen(second, "Places")
  save_edit(second, "Buriti", "Name", "Buriti Novo")
  load_shipments_file(first, sheet)
  expect first.texts(css("dialog .problems p")) == [stale_records]
  expect first.value("Shipments sheet") == sheet
}
