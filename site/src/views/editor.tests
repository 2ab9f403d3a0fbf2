import test_tabs { BrowserTab, css, open_tab }
import ../cases { in_2024, with_x_cleared }
import ../helpers { cleared_in, staying }
import ../messages { stale_row, stale_shipments }
import ../page_steps {
  buyer_cards, cleared_on_field, download_file, open_saved, open_screen, own_herd_field, save_edit,
  saved_records, step_back,
}

with test_tabs

test "forgetting a herd's size turns a certain link into a possible one" {
  set_time_limit(120s)
  tab = open_tab("/")
  step_back(tab, "3 Jul")
  tab.click("Edit the ranch")
  expect tab.value(own_herd_field()) == "40"
  tab.type(own_herd_field(), "")
  tab.click("Save")
  expect tab.texts(css(".summary .link-badge")) == ["Possible"]
  expect tab.texts(css(".hop strong")) == ["Jaburu Meats", "Santa Luzia"]
  expect buyer_cards(tab)[1] == "Jaburu Meats: Possible, 0–310 of 680 head"
}

test "a clearing date counts only the loads that left after it" {
  set_time_limit(120s)
  tab = open_tab("/")
  open_screen(tab, "Places")
  save_edit(tab, "Palmeiral", cleared_on_field(), "2025-06-01")
  expect buyer_cards(tab)[0] == "Jaburu Meats: Certain, 320–430 of 680 head"
}

test "a ranch's form gives the three forms of a clearing date, and refuses any other" {
  set_time_limit(120s)
  forms = "such as 2025-03-31, 2025-03 or 2025."
  tab = open_tab("/")
  open_screen(tab, "Places")
  tab.click("Edit Buriti")
  expect tab.has_text(css("#cleared-on + small"), forms)
  for date in ["2024-13", "2024-00", "2024-2", "24", "02/2024", "2023/2024", "2025-02-30"] {
    tab.type(cleared_on_field(), date)
    tab.click("Save")
    expect tab.texts(css("dialog .alert")) == ["“{date}” isn't a clearing date {forms}"]
  }

  for (typed, kept, row) in [(" 2023 ", "2023", "Ranch 2023 90"), (" ", "", "Ranch 90")] {
    tab.type(cleared_on_field(), typed)
    tab.click("Save")
    expect tab.texts(css("tr", showing: "Buriti")) == ["Buriti {row}"]
    tab.click("Edit Buriti")
    expect tab.value(cleared_on_field()) == kept
  }
}

test "moving a shipment too late takes it off the trail" {
  set_time_limit(120s)
  tab = open_tab("/")
  step_back(tab, "3 Jul")
  step_back(tab, "5 May")
  save_edit(tab, "the shipment", "Shipped on", "2025-07-04")
  expect tab.texts(css(".hop strong")) == ["Jaburu Meats", "Santa Luzia"]
  expect tab.texts(css(".summary .link-badge")) == ["No link"]
}

test "a new shipment is refused until it's right" {
  set_time_limit(120s)
  tab = open_tab("/")
  open_screen(tab, "Shipments")
  tab.click("Add a shipment")
  for (complaint, field, text) in [
    ("A shipment needs a date.", "Shipped on", "2025-12-01"),
    ("The head count must be a whole number from 1 to 1000000.", "Head count", "5"),
    ("A shipment needs a place at each end.", "Sent from", "terra nova"),
    ("A shipment needs a place at each end.", "Sent to", "Atlantis"),
    ("There's no place called Atlantis.", "Sent to", "Jaburu Meats"),
  ] {
    tab.click("Save")
    expect tab.texts(css("dialog .alert")) == [complaint]
    tab.type(field, text)
  }

  tab.click("Save")
  expect buyer_cards(tab)[0] == "Jaburu Meats: Certain, 205–315 of 685 head"
}

test "a form that's abandoned changes nothing, and leaves nothing in the next" {
  set_time_limit(120s)
  tab = open_tab("/")
  open_screen(tab, "Places")
  save_edit(tab, "Santa Luzia", own_herd_field(), "lots")
  expect tab.count(css("dialog .alert")) == 1
  tab.press("escape")
  tab.click("Add a place")
  expect tab.value(own_herd_field()) == "" and tab.count(css("dialog .alert")) == 0
  tab.click("Cancel")
  expect buyer_cards(tab)[0] == "Jaburu Meats: Certain, 200–310 of 680 head"
}

test "deleting the ranch that the trail is at goes back to the buyer" {
  set_time_limit(120s)
  tab = open_tab("/")
  step_back(tab, "3 Jul")
  tab.click("Edit the ranch")
  tab.click("Delete")
  expect tab.is_visible("Deleted Santa Luzia and 5 shipments.")
  expect tab.texts(css(".hop strong")) == ["Jaburu Meats"]
  expect buyer_cards(tab)[2] == "Jaburu Meats: Possible, 0–60 of 390 head"
}

fn add_from_terra_nova(tab: BrowserTab, id: Str, to: Str) {
  open_screen(tab, "Shipments")
  tab.click("Add a shipment")
  for (field, text) in [
    ("Shipment ID", id),
    ("Shipped on", "2025-12-01"),
    ("Sent from", "Terra Nova"),
    ("Sent to", to),
    ("Head count", "20"),
  ] {
    tab.type(field, text)
  }

  tab.click("Save")
}

test "Delete doesn't remove a shipment that another tab has put under the same ID" {
  set_time_limit(120s)
  (first, second) = (open_tab("/"), open_tab("/"))
  for tab in [first, second] {
    open_screen(tab, "Shipments")
    tab.type(css("input[type=search]"), "S30")
    tab.click("Edit S30")
  }

  second.click("Delete")
  add_from_terra_nova(second, "S30", "Curió Foods")
  first.click("Delete")
  expect first.texts(css("dialog .alert")) == [stale_row("S30")]
  first.click("Cancel")
  for tab in [first, second] {
    expect buyer_cards(tab).has("Curió Foods: Certain, 20 of 270 head")
  }
}

fn open_buriti() -> BrowserTab {
  tab = open_tab("/")
  open_screen(tab, "Places")
  tab.click("Edit Buriti")
  tab
}

test "Delete is refused if another tab has renamed the place, or given it a shipment" {
  set_time_limit(120s)
  (first, second) = (open_buriti(), open_tab("/"))
  complaint = if each(true, false) {
    open_screen(second, "Places")
    save_edit(second, "Buriti", "Name", "Buriti Novo")
    stale_row("Buriti")
  } else {
    add_from_terra_nova(second, "S31", "Buriti")
    stale_shipments("Buriti")
  }

  theirs = saved_records(second)
  first.click("Delete")
  expect first.texts(css("dialog .alert")) == [complaint]
  expect saved_records(first) == theirs
}

test "another tab's change elsewhere doesn't stop Delete, and is kept" {
  set_time_limit(120s)
  (first, second) = (open_buriti(), open_tab("/"))
  open_screen(second, "Places")
  save_edit(second, "Morro Alto", cleared_on_field(), "2024")
  first.click("Delete")
  expect first.is_visible("Deleted Buriti and 3 shipments.")
  expect not second.is_visible("Edit Buriti")
  first.click("Edit Morro Alto")
  expect first.value(cleared_on_field()) == "2024"
}

test "a stray click beside a form doesn't throw away what was typed" {
  set_time_limit(120s)
  (button, field) = each(("Add a shipment", "Head count"), ("Load records", "Places sheet"))
  tab = open_tab("/")
  open_screen(tab, "Shipments")
  tab.click(button)
  tab.type(field, "140")
  tab.point_at(css("dialog"), -40.0, 10.0)
  tab.pointer_down()
  tab.pointer_up()
  expect tab.count(css("dialog")) == 1 and tab.value(field) == "140"
}

test "a ranch's form refuses bad stays, and good ones reach the table" {
  set_time_limit(120s)
  tab = open_tab("/")
  open_screen(tab, "Places")
  tab.click("Edit Buriti")
  for (shortest, longest, complaint) in [
    ("91", "90", "The shortest stay can't be above the longest."),
    ("-1", "", "The shortest stay must be blank, or"),
    ("", "1.5", "The longest stay must be blank, or"),
    ("0", "3651", "The longest stay must be blank, or"),
  ] {
    tab.type("Shortest stay", shortest)
    tab.type("Longest stay", longest)
    tab.click("Save")
    expect tab.has_text(css("dialog .alert"), complaint)
  }

  tab.type("Longest stay", "365")
  tab.click("Save")
  expect tab.texts(css("tr", showing: "Buriti")) == ["Buriti Ranch 90 0 365"]
  tab.click("Edit Buriti")
  expect tab.value("Shortest stay") == "0" and tab.value("Longest stay") == "365"
}

test "a ranch that's made a plant loses its herd, clearing and stays, until that's undone" {
  set_time_limit(120s)
  f = staying(Place { ..cleared_in("F", "2022"), own_herd: 5 }, 10, 20)
  tab = open_saved(with_x_cleared("2023", in_2024([f], [("03-01", "X", "F", 30)])))
  open_screen(tab, "Places")
  save_edit(tab, "F", css("dialog select"), "Meatpacking plant")
  expect buyer_cards(tab).has("F: Certain, 30 of 30 head")
  expect download_file(tab, "places").lines()[3] == "F,plant,,,,"
  tab.press("ctrl+z")
  expect download_file(tab, "places").lines()[3] == "F,ranch,5,2022,10,20"
}

test "saving a form unchanged leaves nothing to undo" {
  set_time_limit(120s)
  tab = open_buriti()
  tab.click("Save")
  expect tab.is_visible("Saved Buriti.") and tab.is_disabled("Undo")
}

// Says whether the open form takes this text, and leaves it closed.
fn is_taken(tab: BrowserTab, field: Str, text: Str) -> Bool {
  tab.type(field, text)
  tab.click("Save")
  if tab.count(css("dialog .alert")) == 0 { return true }
  tab.click("Cancel")
  false
}

test "each of the forms' fields has its own way with spaces" {
  set_time_limit(120s)
  tab = open_saved(in_2024([], [("03-01", "X", "P", 10)]))
  texts = [" 2024 ", "\u{a0}2024", "\u{a0}", "\u{200b}"]
  for (screen, row, field, expected) in [
    ("Places", "X", own_herd_field(), [true, false, true, true]),
    ("Places", "X", cleared_on_field(), [true, true, true, false]),
    ("Places", "X", "Shortest stay", [true, true, true, false]),
    ("Places", "X", "Longest stay", [true, true, true, false]),
    ("Shipments", "S1", "Head count", [true, false, false, false]),
  ] {
    open_screen(tab, screen)
    for i, text in texts {
      tab.click("Edit {row}")
      expect is_taken(tab, field, text) == expected[i]
    }
  }
}
