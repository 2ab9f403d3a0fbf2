import json
import test_tabs { BrowserTab, css, open_tab, role }
import ../helpers { cleared, plant, records_of }
import ../records { Place }

with test_tabs

// Santa Luzia sent Jaburu 290 head and only ever had 90 that could have stayed off cleared land.
// At most it had 250 that hadn't, and Bela Vista had 60.
test "the buyers are ranked, each with its bounds" {
  tab = open_tab("/")
  expect tab.texts(css(".buyer .name"))
    == ["Jaburu Meats", "Tucano Beef", "Seriema Packing", "Curió Foods"]
  expect tab.texts(css(".buyer .link-badge")) == ["Certain", "Certain", "Possible", "No link"]
  expect tab.texts(css(".buyer .total"))
    == ["200–310 of 680 head", "45–110 of 285 head", "0–120 of 210 head", "0 of 250 head"]
  expect tab.texts(css(".buyer .route"))[..4] == [
    "Direct: none",
    "Indirect: certain, 200–310",
    "Direct: certain, 45",
    "Indirect: possible, 0–65",
  ]
}

test "a buyer's bar is divided at its bounds" {
  tab = open_tab("/")
  for (link, head) in [("certain", 200), ("possible", 110), ("unlinked", 370)] {
    expect tab.attribute(css(".buyer:first-child .fill.is-{link}"), "style") == "flex-grow: {head};"
  }
}

// All ten grazed at X. If they left A before it was cleared that day, then P's link is indirect.
test "a delivery on its ranch's clearing day isn't called certainly direct" {
  records = records_of(
    [cleared("X", 1), Place { ..cleared("A", 5), own_herd: 0 }, plant("P")],
    [(3, "X", "A", 10), (5, "A", "P", 10)],
  )

  tab = open_tab("/")
  tab.store(:local, "ranch-records", json.encode(records))
  expect tab.texts(css(".buyer .route"))
    == ["Direct: none", "Indirect: none", "Direct or indirect: certain, 10"]
}
