// Steps that the page tests share.
import json
import test_tabs { BrowserTab, css, open_tab, role }
import ./records { Records }

// This is spelled out apart from the page's own, so that a change of key can't go unnoticed.
const storage_key = "ranch-records"

// Opens the page as it would be on a later visit, with these records saved.
pub fn open_saved(records: Records) -> BrowserTab { open_saved_json(json.encode(records)) }

pub fn open_saved_json(text: Str) -> BrowserTab {
  tab = open_tab("/")
  tab.store(:local, storage_key, text)
  tab.reload()
  tab
}

// Word of another tab's save takes a moment to come, and until then it isn't heard.
pub fn save_in_another_tab(tab: BrowserTab, records: Records, is_heard: Bool = true) {
  tab.store(:local, storage_key, json.encode(records), is_heard: is_heard)
}

pub fn saved_records(tab: BrowserTab) -> Records {
  json.decode<Records>(tab.stored(:local, storage_key) else panic("nothing is saved"))
}

pub fn choose_from_menu(tab: BrowserTab, item: Str) {
  tab.click("More")
  tab.click(item)
}

pub fn choose_buyer(tab: BrowserTab, name: Str) { tab.click(css(".buyer", showing: name)) }
pub fn step_back(tab: BrowserTab, date: Str) { tab.click(css(".step", showing: date)) }
pub fn open_screen(tab: BrowserTab, title: Str) { tab.click(role(:tab, title)) }

pub fn save_place(tab: BrowserTab, name: Str, field: Str, text: Str) {
  open_screen(tab, "Places")
  tab.click("Edit {name}")
  tab.type(css(field), text)
  tab.click("Save")
}

pub fn rename_place(tab: BrowserTab, name: Str, new_name: Str) {
  open_screen(tab, "Places")
  tab.click("Edit {name}")
  tab.type("Name", new_name)
  tab.click("Save")
}

pub fn buyer_totals(tab: BrowserTab) -> List<Text> {
  open_screen(tab, "Trace")
  tab.texts(css(".buyer .total"))
}

// As in "Certain, 250 of 250 head".
pub fn buyer_card(tab: BrowserTab, name: Str) -> Text {
  totals = buyer_totals(tab)
  at = tab.texts(css(".buyer")).find_where(card => card.starts_with(name))
    else panic("no such card")
  "{tab.texts(css(".buyer .link-badge"))[at]}, {totals[at]}"
}

// How many animals are drawn as certain, as possible and as unlinked.
pub fn herd_marks(tab: BrowserTab) -> List<Int> {
  ["certain", "possible", "unlinked"].map(link => tab.count(css(".herd .is-{link}")))
}
