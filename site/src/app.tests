import test_tabs { BrowserTab, css, open_tab }
import ./cases { four_deliveries }
import ./helpers { plant }
import ./messages { stale_row }
import ./page_steps {
  buyer_cards, choose_from_menu, cleared_on_field, download_and_load_again, download_file,
  open_saved, open_saved_json, open_screen, own_herd_field, save_edit, save_in_another_tab,
  saved_records,
}
import ./records { Records }
import ./sample { sample_records }

with test_tabs

const before = "Jaburu Meats: Certain, 200–310 of 680 head"
const after = "Jaburu Meats: Certain, 200–310 of 590 head"

fn delete_a_delivery(tab: BrowserTab) {
  open_screen(tab, "Shipments")
  tab.click("Edit S06")
  tab.click("Delete")
}

test "a change can be undone and redone, and outlasts a reload" {
  set_time_limit(120s)
  tab = open_tab("/")
  expect tab.is_disabled("Undo") and tab.is_disabled("Redo")
  delete_a_delivery(tab)
  expect buyer_cards(tab)[0] == after
  tab.click("Undo")
  expect buyer_cards(tab)[0] == before
  tab.press("ctrl+shift+z")
  tab.reload()
  expect buyer_cards(tab)[0] == after
}

test "a changed stay can be undone and redone, and outlasts a reload and a download" {
  set_time_limit(120s)
  tab = open_saved(four_deliveries(30, 90))
  open_screen(tab, "Places")
  tab.click("Edit F")
  tab.type("Longest stay", "91")
  for (button, most) in [("Save", 30), ("Undo", 20), ("Redo", 30)] {
    tab.click(button)
    expect buyer_cards(tab) == ["P: Possible, 0–{most} of 40 head"]
  }

  tab.reload()
  expect buyer_cards(tab) == ["P: Possible, 0–30 of 40 head"]
  download_and_load_again(tab)
  expect buyer_cards(tab) == ["P: Possible, 0–30 of 40 head"]
}

fn clearing_in_form(tab: BrowserTab, name: Str) -> Text {
  open_screen(tab, "Places")
  tab.click("Edit {name}")
  date = tab.value(cleared_on_field())
  tab.click("Cancel")
  date
}

test "a clearing's month outlasts edits, Undo, a reload, and downloading and loading" {
  set_time_limit(240s)
  tab = open_tab("/")
  findings = download_file(tab, "findings")
  open_screen(tab, "Places")
  for (name, month) in [("Fim da Linha", "02"), ("Terra Nova", "05"), ("Sol Poente", "08")] {
    save_edit(tab, name, cleared_on_field(), "2025-{month}")
  }

  expect findings.lines().size == 31 and download_file(tab, "findings") == findings
  expect buyer_cards(tab)[0] == before
  for (button, date) in [("Undo", "2025-08-15"), ("Redo", "2025-08")] {
    tab.click(button)
    expect clearing_in_form(tab, "Sol Poente") == date
  }

  save_edit(tab, "Fim da Linha", own_herd_field(), "500")
  tab.reload()
  expect clearing_in_form(tab, "Fim da Linha") == "2025-02"
  places = download_file(tab, "places")
  expect places.lines().has("Fim da Linha,ranch,500,2025-02,,")

  download_and_load_again(tab)
  expect clearing_in_form(tab, "Fim da Linha") == "2025-02"
    and download_file(tab, "places") == places
}

test "Undo can't erase another tab's change" {
  set_time_limit(120s)
  (first, second) = (open_tab("/"), open_tab("/"))
  delete_a_delivery(first)
  expect buyer_cards(second)[0] == after
  open_screen(second, "Shipments")
  second.click("Edit S01")
  second.click("Delete")
  expect first.is_disabled("Undo")
}

test "a form that was left open can't erase another tab's change to its row" {
  set_time_limit(120s)
  (first, second) = (open_tab("/"), open_tab("/"))
  for tab in [first, second] {
    open_screen(tab, "Places")
    tab.click("Edit Palmeiral")
  }

  second.type(cleared_on_field(), "2025-06-01")
  second.click("Save")
  first.type(own_herd_field(), "210")
  first.click("Save")
  expect buyer_cards(second)[0] == "Jaburu Meats: Certain, 320–430 of 680 head"
  expect first.texts(css("dialog .alert")) == [stale_row("Palmeiral")]
  expect first.value(own_herd_field()) == "210"
}

test "no dialog replaces records that another tab has saved while it was open" {
  set_time_limit(240s)
  is_heard = each(true, false)
  hers = four_deliveries(30, 90)
  tab = open_saved(hers)
  for theirs in [
    four_deliveries(30, 91),
    Records { ..hers, shipments: hers.shipments[1..] },
    sample_records(),
  ] {
    for opener in ["Load records", "Start with no records", "Go back to the sample"] {
      save_in_another_tab(tab, hers)
      if opener == "Load records" { tab.click(opener) } else { choose_from_menu(tab, opener) }
      save_in_another_tab(tab, theirs, is_heard: is_heard)
      tab.click(if opener == "Load records" { "Load" } else { "Remove" })
      expect saved_records(tab) == theirs
      if tab.count(css("dialog")) > 0 { tab.click("Cancel") }
    }
  }
}

test "no step erases a change that this tab hasn't heard of yet" {
  set_time_limit(120s)
  step = each("Save", "Undo", "Redo")
  tab = open_tab("/")
  delete_a_delivery(tab)
  if step == "Save" { tab.click("Edit S01") } else if step == "Redo" { tab.click("Undo") }

  var theirs = sample_records()
  theirs.places.push(plant("Their plant"))
  save_in_another_tab(tab, theirs, is_heard: false)
  tab.click(step)
  tab.reload()
  expect buyer_cards(tab).size == 5
}

test "with no room to save, the page says so, and keeps each change while it's open" {
  set_time_limit(120s)
  tab = open_tab("/")
  save_in_another_tab(tab, sample_records())
  tab.set_storage_full(true)
  delete_a_delivery(tab)
  expect tab.screen().contains("Your changes couldn't be saved on this device.")
  tab.click("Edit S01")
  tab.click("Delete")
  expect buyer_cards(tab)[0] == after
  tab.click("Undo")
  expect buyer_cards(tab)[0] == after
}

test "saved records that make no sense are set aside, with a warning" {
  set_time_limit(120s)
  shipment = `{"id":"S1","date":"2025-01-01","from":"A","to":"B","head":1}`
  tab = open_saved_json(`{"places":[],"shipments":[` + shipment + `]}`)
  expect tab.has_text(css(".alert"), "couldn't be read")
  expect buyer_cards(tab)[0] == before
}

test "records that were saved before there were stays still open" {
  set_time_limit(120s)
  places = `{"name":"X","kind":"ranch","own_herd":null,"cleared_on":"2023-01-01"},{"name":"P","kind":"plant"}`
  shipment = `{"id":"S1","date":"2025-01-01","from":"X","to":"P","head":7}`
  tab = open_saved_json(`{"places":[` + places + `],"shipments":[` + shipment + `]}`)
  expect tab.count(css(".alert")) == 0 and buyer_cards(tab) == ["P: Certain, 7 of 7 head"]
}

test "every screen fits a phone, where the timeline is drawn narrower" {
  set_time_limit(120s)
  tab = open_tab("/")
  tab.resize(390, 800)
  expect tab.attribute(css(".arrow[data-load=S30]"), "transform") == "translate(422 0)"
  for title in ["Trace", "Shipments", "Places", "How it works"] {
    open_screen(tab, title)
    expect not tab.overflows_horizontally(css("html"))
  }
}

test "clicking and typing at random breaks nothing" {
  set_time_limit(240s)
  open_tab("/").run_random_steps(80)
}
