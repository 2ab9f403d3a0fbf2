import test_tabs { css, open_tab }
import ../page_steps { buyer_totals, open_screen }

with test_tabs

test "the findings and both sheets can be downloaded" {
  set_time_limit(120s)
  tab = open_tab("/")
  for what in ["findings", "places", "shipments"] {
    tab.click("More")
    tab.click("Download {what}")
  }

  texts = tab.downloads().map(file => file.body.utf8_lossy())
  files = texts.map(text => text.lines())
  expect files.map(lines => lines.size) == [31, 19, 31]
  expect files[0][14] == "S14,2025-07-03,Santa Luzia,Jaburu Meats,130,40,130,Certain"
  expect files[0][23] == "S23,2025-10-08,Bela Vista,Jaburu Meats,180,0,60,Possible"
  expect files[1][5] == "Fim da Linha,ranch,400,2025-02-18"
  expect files[2][1] == "S01,2025-01-20,Fim da Linha,Água Fria,50"
}

test "someone can start from nothing, and go back to the sample" {
  set_time_limit(120s)
  tab = open_tab("/")
  tab.click("More")
  tab.click("Start with no records")
  open_screen(tab, "Shipments")
  expect tab.is_visible("There are no shipments yet.")
  open_screen(tab, "Trace")
  tab.click("Add a place")
  tab.type("Name", "P")
  tab.type(css("select"), "Meatpacking plant")
  tab.click("Save")
  expect tab.is_visible("No shipment to P is recorded yet.")
  expect tab.count(css(".tick")) == 0
  tab.click("More")
  tab.click("Go back to the sample")
  expect buyer_totals(tab).size == 4 and tab.count(css(".tick")) == 11
}
