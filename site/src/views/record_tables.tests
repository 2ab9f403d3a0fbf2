import test_tabs { BrowserTab, css, open_tab, wait }
import ../helpers { cleared_in, plant, ranch, records_of, shipment_on }
import ../page_steps { open_saved, open_screen, save_edit }
import ../records { Records }

with test_tabs

test "the tables have each shipment with its bounds, and each place" {
  set_time_limit(120s)
  tab = open_tab("/")
  open_screen(tab, "Shipments")
  rows = tab.texts(css("tbody tr"))
  expect rows[0] == "S01 20 Jan 2025 Fim da Linha Água Fria 50 0 0 No link"
  expect rows[6] == "S07 5 May 2025 Três Irmãos Santa Luzia 150 120 150 Certain"
  expect rows[17] == "S18 9 Aug 2025 Ponte Velha Bela Vista 110 0 60 Possible"
  open_screen(tab, "Places")
  expect tab.texts(css("tr", showing: "Terra Nova")) == ["Terra Nova Ranch 20 May 2025 260"]
  expect tab.texts(css("tr", showing: "Ponte Velha")) == ["Ponte Velha Ranch unknown"]
}

fn open_clearings(dates: [(Str, Str)]) -> BrowserTab {
  places = [ranch("Uncleared", none)] + dates.map(((name, date)) => cleared_in(name, date))
  tab = open_saved(Records { places })
  open_screen(tab, "Places")
  tab
}

test "a clearing date is shown as it was given, and sorts by its first day" {
  set_time_limit(120s)
  tab = open_clearings([("A", "2024-02"), ("B", "2024-01-15"), ("C", "2024"), ("D", "2023-12-31")])
  tab.click("Cleared on")
  expect tab.texts(css("tbody td:nth-child(1)")) == ["D", "C", "B", "A", "Uncleared"]
  expect tab.texts(css("tbody td:nth-child(3)"))
    == ["31 Dec 2023", "2024", "15 Jan 2024", "Feb 2024", ""]
  tab.click("Cleared on")
  expect tab.texts(css("tbody td:nth-child(1)")) == ["A", "B", "C", "D", "Uncleared"]
}

test "a month sorts before its own later days, and after those of the month before" {
  set_time_limit(120s)
  tab = open_clearings([
    ("A", "2024-10-02"), ("B", "2024-10"), ("C", "2024-09-30"), ("D", "2024-01-02"), ("E", "2024"),
    ("F", "0999"),
  ])

  tab.click("Cleared on")
  expect tab.texts(css("tbody td:nth-child(1)")) == ["F", "E", "D", "C", "B", "A", "Uncleared"]
}

test "a search finds a clearing date as it's written or shown, and no day that wasn't given" {
  set_time_limit(120s)
  tab = open_clearings([("X", "2024-02"), ("Y", "2024-02-18"), ("Z", "2024")])
  for (typed, names) in [
    ("Feb 2024", "X Y"), ("2024-02", "X Y"), ("2024", "X Y Z"), ("18 Feb 2024", "Y"),
    ("Feb 18, 2024", "Y"), ("2024-02-18", "Y"),
  ] {
    tab.type(css("input[type=search]"), typed)
    expect tab.texts(css("tbody td:nth-child(1)")).join(" ") == names
  }

  for typed in ["Jan", "2024-02-01"] {
    tab.type(css("input[type=search]"), typed)
    expect tab.count(css("tbody button.icon")) == 0
  }
}

test "the table follows an edit" {
  set_time_limit(120s)
  tab = open_tab("/")
  open_screen(tab, "Shipments")
  save_edit(tab, "S07", "Head count", "140")
  expect tab.texts(css("tbody tr"))[6]
    == "S07 5 May 2025 Três Irmãos Santa Luzia 140 110 140 Certain"
}

test "a search finds a name that looks like what was typed" {
  set_time_limit(120s)
  odd = "\u{200e}Bo\u{200b}a\u{a0}Vis\u{ad}t\u{2060}a"
  (name, typed) = each(("Boa Vista", odd), (odd, "Boa Vista"))
  var records = records_of(
    [ranch("A", none), ranch(name, none), plant("P")],
    [(1, "A", name, 1), (2, name, "P", 1), (3, "A", "P", 1), (4, "A", "P", 1)],
  )

  records.shipments[2].id = name
  tab = open_saved(records)
  for (screen, count) in [("Places", 1), ("Shipments", 3)] {
    open_screen(tab, screen)
    tab.type(css("input[type=search]"), typed)
    expect tab.count(css("tbody button.icon")) == count
  }

  tab.click("Add a shipment")
  tab.type("Sent from", typed)
  expect tab.count(css("[role=option]")) == 1
}

test "the shipments can be searched, sorted and filtered at once" {
  set_time_limit(120s)
  tab = open_tab("/")
  open_screen(tab, "Shipments")
  tab.type(css("input[type=search]"), "santa luzia")
  tab.click("Head")
  tab.click("Filter by To")
  tab.click(css("label", showing: "Santa Luzia"))
  expect tab.texts(css("tbody td:nth-child(5)")) == ["20", "100", "150"]
}

fn open_table(size: Int) -> BrowserTab {
  tab = open_saved(Records {
    places: [ranch("X", none), plant("P")],
    shipments: List.filled_by(
      size,
      i => shipment_on("2024-02-01", "S{(i + 1).zero_pad(2)}", "X", "P", 1),
    ),
  })

  open_screen(tab, "Shipments")
  wait(1s)
  tab
}

test "the focus comes back to a row of a long table" {
  set_time_limit(120s)
  tab = open_table(90)
  save_edit(tab, "S07", "Head count", "2")
  wait(1s)
  expect tab.is_focused("Edit S07")
}

test "the focus follows a saved row at any size, whatever was changed" {
  set_time_limit(240s)
  tab = open_table(each(39, 40, 90))
  for (id, field, text, new_id) in [
    ("S01", "Head count", "1", "S01"),
    ("S02", "Head count", "2", "S02"),
    ("S20", "Shipped on", "2024-01-01", "S20"),
    ("S20", "Shipped on", "2024-02-01", "S20"),
    ("S04", "Shipment ID", `"Nº" 4]`, `"Nº" 4]`),
  ] {
    save_edit(tab, id, field, text)
    wait(1s)
    expect tab.is_focused("Edit {new_id}")
  }

  tab.press_in("Next page", "enter")
  save_edit(tab, "S30", "Head count", "2")
  wait(1s)
  expect tab.is_focused("Edit S30")

  open_screen(tab, "Places")
  save_edit(tab, "X", "Name", "A")
  expect tab.is_focused("Edit A")
}

test "the focus stays where she has moved it while the table was getting ready" {
  set_time_limit(120s)
  target = css(each("input[type=search]", "[aria-label=Undo]"))
  tab = open_table(90)
  save_edit(tab, "S07", "Head count", "2")
  expect not tab.is_visible("Edit S07")
  tab.focus(target)
  wait(1s)
  expect tab.is_visible("Edit S07") and tab.is_focused(target)
}

test "a row that has left the page doesn't take the focus when it's next shown" {
  set_time_limit(120s)
  tab = open_table(40)
  save_edit(tab, "S07", "Shipped on", "2024-03-01")
  wait(1s)
  expect not tab.is_visible("Edit S07")
  tab.press_in("Next page", "enter")
  wait(1s)
  expect tab.is_visible("Edit S07") and not tab.is_focused("Edit S07")
}

test "the first column doesn't touch the table's edge" {
  set_time_limit(120s)
  tab = open_tab("/")
  for screen in ["Shipments", "Places"] {
    open_screen(tab, screen)
    expect tab.bounding_box(css("th:first-child button")).x > tab.bounding_box(css("table")).x + 2.0
  }
}
