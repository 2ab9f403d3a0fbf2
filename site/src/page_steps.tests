// Steps that the page tests share.
import json
import test_tabs { BrowserTab, css, open_tab, role }
import ./records { Records }

// This is spelled out apart from the page's own, so that a change of key can't go unnoticed.
const storage_key = "ranch-records"

// Opens the page as it would be on a later visit, with these records saved.
pub fn open_saved(records: Records) -> BrowserTab { open_saved_json(json.encode(records)) }

pub fn open_saved_json(text: Str) -> BrowserTab {
  tab = open_tab("/")
  tab.store(:local, storage_key, text)
  tab.reload()
  tab
}

// Word of another tab's save takes a moment to come, and until then it isn't heard.
pub fn save_in_another_tab(tab: BrowserTab, records: Records, is_heard: Bool = true) {
  tab.store(:local, storage_key, json.encode(records), is_heard: is_heard)
}

pub fn saved_records(tab: BrowserTab) -> Records {
  json.decode<Records>(tab.stored(:local, storage_key) else panic("nothing is saved"))
}

pub fn choose_from_menu(tab: BrowserTab, item: Str) {
  tab.click("More")
  tab.click(item)
}

pub fn choose_buyer(tab: BrowserTab, name: Str) { tab.click(css(".buyer", showing: name)) }
pub fn step_back(tab: BrowserTab, date: Str) { tab.click(css(".step", showing: date)) }
pub fn open_screen(tab: BrowserTab, title: Str) { tab.click(role(:tab, title)) }

// Changes one field in the form that "Edit {what}" opens, on the screen that's showing.
pub fn save_edit(tab: BrowserTab, what: Str, field: Str, text: Str) {
  tab.click("Edit {what}")
  tab.type(field, text)
  tab.click("Save")
}

// These two fields' labels take in their hints, so they're found by their IDs.
pub fn own_herd_field() -> Text { css("#own-herd") }
pub fn cleared_on_field() -> Text { css("#cleared-on") }

// `what` is "findings", "places" or "shipments".
pub fn download_file(tab: BrowserTab, what: Str) -> Text {
  earlier = tab.downloads().size
  choose_from_menu(tab, "Download {what}")
  files = tab.downloads()
  expect files.size == earlier + 1 and files[earlier].name == "{what}.csv"
  files[earlier].body.utf8_lossy()
}

// Drops files, each a name and its text, on the open dialog of Load records.
pub fn drop_csv(tab: BrowserTab, files: [(Str, Str)]) {
  for (name, text) in files { tab.add_file(name, "text/csv", text.bytes) }
  tab.drop_files(css(".drop"), files.map(((name, _)) => name))
}

pub fn load_files(tab: BrowserTab, places: Str, shipments: Str) {
  tab.click("Load records")
  drop_csv(tab, [("places.csv", places), ("shipments.csv", shipments)])
  tab.click("Load")
}

// The records are removed in between, so whatever is there afterward came from the files.
pub fn download_and_load_again(tab: BrowserTab) {
  (places, shipments) = (download_file(tab, "places"), download_file(tab, "shipments"))
  choose_from_menu(tab, "Start with no records")
  tab.click("Remove")
  load_files(tab, places, shipments)
}

// The buyers' cards in their order, as in "Curió Foods: Certain, 250 of 250 head".
pub fn buyer_cards(tab: BrowserTab) -> List<Text> {
  open_screen(tab, "Trace")
  names = tab.texts(css(".buyer .name"))
  links = tab.texts(css(".buyer .link-badge"))
  totals = tab.texts(css(".buyer .total"))
  expect links.size == names.size and totals.size == names.size
  List.filled_by(names.size, i => "{names[i]}: {links[i]}, {totals[i]}")
}

// The lines at the foot of each card in turn, as in "Direct: none".
pub fn card_routes(tab: BrowserTab) -> List<Text> { tab.texts(css(".buyer .route")) }

// How many animals are drawn as certain, as possible and as unlinked.
pub fn animal_marks(tab: BrowserTab) -> List<Int> {
  ["certain", "possible", "unlinked"].map(link => tab.count(css(".herd .is-{link}")))
}
