import test_tabs { BrowserTab, css, open_tab }

with test_tabs

// Santa Luzia sent Jaburu 290 head and only ever had 90 that could have stayed off cleared land.
// At most it had 250 that hadn't, and Bela Vista had 60.
test "the buyers are ranked, each with its bounds" {
  tab = open_tab("/")
  expect tab.texts(css(".buyer .name"))
    == ["Jaburu Meats", "Tucano Beef", "Seriema Packing", "Curió Foods"]
  expect tab.texts(css(".buyer .link-badge")) == ["Certain", "Certain", "Possible", "No link"]
  expect tab.texts(css(".buyer .total"))
    == ["200–310 of 680 head", "45–110 of 285 head", "0–120 of 210 head", "0 of 250 head"]
  expect tab.texts(css(".buyer .routes"))[..2]
    == ["0 direct · 200–310 through other ranches", "45 direct · 0–65 through other ranches"]
}

test "a buyer's bar is divided at its bounds" {
  tab = open_tab("/")
  for (link, head) in [("certain", 200), ("possible", 110), ("unlinked", 370)] {
    expect tab.attribute(css(".buyer:first-child .fill.is-{link}"), "style") == "flex-grow: {head};"
  }
}

fn choose_buyer(tab: BrowserTab, name: Str) { tab.click(css(".buyer", showing: name)) }
fn step_back(tab: BrowserTab, date: Str) { tab.click(css(".step", showing: date)) }

test "each step back narrows the dates, until the trail ends on cleared land" {
  tab = open_tab("/")
  expect tab.texts(css(".step .count"))
    == ["0 of 90", "40–130 of 130", "0–60 of 180", "70–160 of 160", "0 of 120"]
  expect tab.texts(css(".step .link-badge"))
    == ["No link", "Certain", "Possible", "Certain", "No link"]

  step_back(tab, "3 Jul")
  expect tab.texts(css(".verdict"))
    == ["At least 40 of these 130 head grazed on cleared land, and up to 130 could have."]
  expect tab.texts(css(".reason")) == [
    "No more than 90 could have stayed off cleared land: for example, 40 raised at Santa Luzia, "
      + "30 raised at Três Irmãos and 20 raised at Ipê Roxo.",
    "That many could have come from cleared land in time: for example, 130 from Fim da Linha.",
  ]
  expect tab.texts(css(".step strong")) == ["Ipê Roxo", "Três Irmãos"]
  expect tab.texts(css(".too-late"))
    == ["Too late to matter: 100 head from Três Irmãos on 30 Aug 2025"]

  step_back(tab, "5 May")
  step_back(tab, "12 Mar")
  expect tab.texts(css(".hop strong"))
    == ["Jaburu Meats", "Santa Luzia", "Três Irmãos", "Fim da Linha"]
  expect tab.texts(css(".hop small"))
    == ["all dates", "up to 3 Jul 2025", "up to 5 May 2025", "up to 12 Mar 2025"]
  expect tab.texts(css(".reason"))
    == ["Fim da Linha was cleared on 18 Feb 2025. They left 22 days later."]
  expect tab.is_visible("The trail ends here. No other shipment had arrived by then.")
}

test "a hop on the trail goes back to it, and another buyer starts afresh" {
  tab = open_tab("/")
  step_back(tab, "3 Jul")
  step_back(tab, "5 May")
  tab.click(css(".hop", showing: "Santa Luzia"))
  expect tab.texts(css(".summary h2")) == ["Santa Luzia → Jaburu Meats"]
  choose_buyer(tab, "Seriema Packing")
  expect tab.texts(css(".hop strong")) == ["Seriema Packing"]
  expect tab.texts(css(".summary .link-badge")) == ["Possible"]
}

test "a load with no link says whether the dates or the head counts rule it out" {
  tab = open_tab("/")
  choose_buyer(tab, "Curió Foods")
  step_back(tab, "27 Oct")
  expect tab.has_text(css(".reason"), "the head counts rule it out")
  step_back(tab, "1 Aug")
  expect tab.has_text(css(".reason"), "No chain of shipments")
}
