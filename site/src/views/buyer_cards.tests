import test_tabs { BrowserTab, css, open_tab, role }

with test_tabs

// Santa Luzia sent Jaburu 290 head and only ever had 90 that could have stayed off cleared land.
// At most it had 250 that hadn't, and Bela Vista had 60.
test "the buyers are ranked, each with its bounds" {
  tab = open_tab("/")
  expect tab.texts(css(".buyer .name"))
    == ["Jaburu Meats", "Tucano Beef", "Seriema Packing", "Curió Foods"]
  expect tab.texts(css(".buyer .link-badge")) == ["Certain", "Certain", "Possible", "No link"]
  expect tab.texts(css(".buyer .total"))
    == ["200–310 of 680 head", "45–110 of 285 head", "0–120 of 210 head", "0 of 250 head"]
  expect tab.texts(css(".buyer .route"))[..4] == [
    "Direct: none",
    "Indirect: certain, 200–310",
    "Direct: certain, 45",
    "Indirect: possible, 0–65",
  ]
}

test "a buyer's bar is divided at its bounds" {
  tab = open_tab("/")
  for (link, head) in [("certain", 200), ("possible", 110), ("unlinked", 370)] {
    expect tab.attribute(css(".buyer:first-child .fill.is-{link}"), "style") == "flex-grow: {head};"
  }
}
